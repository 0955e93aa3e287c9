// What the verse can call the wearer.
pub table Pronoun | object: Str | possessive: Str {
  he              | "him"       | "his"
  she             | "her"       | "her"
  they            | "them"      | "their"
}
