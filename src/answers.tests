import ./cast { Cast }
import ./typing { all_marks, sample_marks, spellings }

fn wearer_from(answer: Str) -> (Text, Pronoun) {
  cast = Cast(answer, "")
  (cast.wearer, cast.pronoun)
}

test wearer_from {
  "Ada, she"         => ("Ada", :she)
  "Tom ,He/him"      => ("Tom", :he)
  "Uncle Jo, they"   => ("Uncle Jo", :they)
  "Ada (she/(they))" => ("Ada", :she)
  "Sam"              => ("Sam", :they)
  "Mrs. Pym"         => ("Mrs. Pym", :she)
  "uncle Ted"        => ("uncle Ted", :he)
  "Smith, Jr."       => ("Smith, Jr.", :they)
}

test split_tail {
  "Smith, Jo, she!"        => ("Smith, Jo, she", "!")
  "Ada (she/her (mostly))" => ("Ada (she", "/her (mostly))")
  "Ada, she/her (mostly)"  => ("Ada, she/her (mostly", ")")
  "Ted (retired)"          => ("Ted (retired", ")")
  "..."                    => ("", "...")
}

// Whether the answer gives this name to either person, and this pronoun to the wearer alone.
fn reads_as(answer: Str, name: Str, pronoun: Pronoun) -> Bool {
  Cast(answer, "Gran") == Cast { wearer: name, pronoun, relative: "Gran" }
    and Cast("Sam", answer) == Cast { wearer: "Sam", pronoun: :they, relative: name }
}

table words_for(pronoun: Pronoun) -> List<Text> {
  :he   => ["he", "him", "he/him", "he / him", "him/his", "he/they"]
  :she  => ["she", "her", "she/her", "she / her", "her/hers", "she/they"]
  :they => ["they", "them", "they/them", "they / them", "them/theirs", "they/he"]
}

// The ways to end an answer with these words.
fn endings_with(words: Str) -> List<Text> {
  spellings(words).flat_map(typed => [", {typed}", ",{typed}", " ({typed})", "({typed})"])
    + spellings("({words})").flat_map(typed => [" {typed}", ", {typed}"])
}

test "a pronoun means the same however it's given, and is never part of the name" {
  pronoun = each(Pronoun.all)
  name = each("Ada", "Uncle Jo", "'Arry", `"Big" Al`, "Smith, Jr.", "Ted (retired)")
  endings = endings_with(each(words_for(pronoun)))
  expect endings.filter(ending => not reads_as(name + ending, name, pronoun)) == []
}

test "whatever the name, a pronoun after it is taken off and leaves it whole" (
  middle: Text,
  pronoun: Pronoun,
) {
  name = "J{middle}o"
  words = each(words_for(pronoun))
  answer = each("{name}, {words}", "{name} ({words})")
  expect reads_as(answer, tidy(name), pronoun)
}

// Whether the answer reads the same with this mark for each "!", and any in the name are kept.
fn reads_alike_with(mark: Str, answer: Str) -> Bool {
  (name, pronoun) = wearer_from(answer)
  reads_as(answer.replace("!", mark), tidy(name.replace("!", mark)), pronoun)
}

test "every emoji and invisible character is read as a ! would be, round a pronoun or a title" {
  answer = each("Ada! !(!she!/her)! !", "Ada!, !she! !", "!Mum!")
  expect all_marks().filter(mark => not reads_alike_with(mark, answer)) == []
}

test "an emoji or an invisible character is read as a ! would be, in any place in an answer" {
  mark = each(sample_marks)
  answer = each("Ada (she/her) ", "Ada , he ", "Ada, (her)", `"Ada (she)"`, "Mrs. Pym", "Mum")
  places = List.filled_by(answer.size + 1, at => answer[..at] + "!" + answer[at..])
  expect places.filter(marked => not reads_alike_with(mark, marked)) == []
}

test "an accent, or an emoji that's built on a digit or a letter, is part of the name" {
  name =
    each("Mum", "Ada, she", "Ada (she) ") + each("\u{301}", "1\u{fe0f}\u{20e3}", "\u{2139}\u{fe0f}")
  expect reads_as(name, name, :they)
}

test "quotes round a name and its pronoun are part of neither" {
  pronoun = each(Pronoun.all)
  name = each("Ada", "Ada O'Neil", "Smith, Jr.")
  ending = each(", {pronoun.name}", " ({pronoun.name})")
  (open, close) = each((`"`, `"`), ("'", "'"), ("“", "”"), ("‘", "’"))
  closing = each(close, ".{close}", "{close}.")
  expect reads_as("{open}{name}{ending}{closing}", name, pronoun)
}

test "one pronoun at most is taken off" {
  name = each("Ada, he", "Ada (he)", "Ada, he/him", "Ada (he/him)", "He", "Him")
  expect reads_as(name + each(", she", " (she)"), name, :she)
}

test "all that follows a slash goes with the pronoun before it" {
  rest = each("her, mostly", "her, they/them", "they, them")
  expect reads_as("Ada (she/{rest})", "Ada", :she)
  expect reads_as("Ada, she/" + each("(they)", " (her)", "her (mostly)"), "Ada", :she)
}

// What might follow a slash. Its brackets always match.
type Remark = word(Pronoun) | mostly | comma | slash | space | bracketed(List<Remark>)

fn written(remarks: [Remark]) -> Text {
  remarks
    .map(remark => match remark {
      :word(pronoun) => "{pronoun.name}"
      :mostly => "mostly"
      :comma => ","
      :slash => "/"
      :space => " "
      :bracketed(inner) => "({written(inner)})"
    })
    .join("")
}

test "all that's in the last brackets goes with a pronoun and a slash that open them" (
  pronoun: Pronoun,
  remarks: List<Remark>,
) {
  name = each("Ada", "Ted (retired)", "Ada (he/him)", "Smith, Jo")
  opening = each(" (", "(", ", (", " ((") + pronoun.name + each("/", " / ")
  closing = ")".repeat(opening.count("(")) + each("", ".", " :)", " (!) ❤\u{fe0f}")
  expect reads_as(name + opening + written(remarks) + closing, name, pronoun)
}

test "inner brackets don't go with a pronoun that has no slash, or doesn't open the last ones" {
  name = each(
    "Ada (she (mostly))",
    "Ada (she (he/him) mostly)",
    "Ada (xe/her (mostly))",
    "Ada (she/her (mostly)) Smith",
    "Ada (she/her (mostly)) (retired)",
    "Ada (she/her (mostly)",
  )

  expect reads_as(name, name, :they)
}

test "what only begins like a pronoun stays in the name" {
  name = each("Ada, Sheriff", "Adam, He-Man", "Ayesha, she who must be obeyed", `"Ada, Jr."`)
  expect reads_as(name, name, :they)
}

test "any other answer is all name" {
  name = each(
    "Smith, Jo",
    "Ted (retired)",
    "Ada she",
    "She",
    "Ada, xe",
    "Ada (xe/her)",
    "Ada (hers)",
    "Ada (Hermione)",
    "Ada ()",
    "Ada [she]",
    "Ada (she",
    "Ada she)",
    "Ada (she/her) Smith",
    "Ada (she/her) Smith :)",
    "Ada (she/her) (retired)",
  )

  expect reads_as(name, name, :they)
}

test "an answer names either person alike, and the relative's changes nothing else" (
  start: Text,
  pronoun: Pronoun,
) {
  answer = "Jo{start}" + each("", ", {pronoun.name}")
  expect Cast("Sam", answer)
    == Cast { wearer: "Sam", pronoun: :they, relative: Cast(answer, "").wearer }
}

test "a blank answer gets the usual person" {
  expect Cast("", " \t") == Cast { wearer: "Nigel", pronoun: :he, relative: "Aunt Maud" }
}

test "a pronoun with no name gets the usual name, however it's given" {
  pronoun = each(Pronoun.all)
  words = each(words_for(pronoun))
  answers = endings_with(words) + [`", ` + words + `"`, "“ ({words})”"]
  expected = Cast { wearer: "Nigel", pronoun, relative: "Aunt Maud" }
  expect answers.filter(answer => Cast(answer, answer) != expected) == []
}

test "a name of just zero-width spaces is no name" {
  answer = each("\u{200d}", "\u{feff} \u{200b}") + each("", ", he", " (he)")
  expect Cast(answer, answer) == Cast { wearer: "Nigel", pronoun: :he, relative: "Aunt Maud" }
}

test "nobody is left without a name" (start: Text) {
  answer = start + each("", ", she", "(he)")
  cast = Cast(answer, answer)
  expect not cast.wearer.is_blank() and not cast.relative.is_blank()
}

test pronoun_by_title {
  "Mr Pym"       => :he
  "Sir Tom"      => :he
  "Grandad"      => :he
  "Ms. Pym"      => :she
  "Mrs.Pym"      => :she
  "Aunt Maud"    => :she
  "Granny Smith" => :she
  "Dr Pym"       => :they
  "Grandadson"   => :they
}

test "every title means the same however it's punctuated, and a pronoun outranks it" {
  (pronoun, titles) = each(
    (Pronoun.he, "Mr Sir Lord Uncle Dad Daddy Father Grandpa Grandad Granddad"),
    (Pronoun.she, "Mrs Ms Miss Lady Aunt Auntie Aunty"),
    (Pronoun.she, "Mum Mummy Mom Mother Gran Granny Grannie Grandma Nana"),
  )

  for title in titles.words() {
    names = spellings(title).flat_map(typed => [typed, "{typed} Pym"]) + ["{title}.Pym"]
    expect names.filter(name => Cast(name, "").pronoun != pronoun) == []
    for given in Pronoun.all {
      expect reads_as("{title} Pym, {given.name}", "{title} Pym", given)
      expect reads_as("{title} ({given.object})", title, given)
    }
  }
}
