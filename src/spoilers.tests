// Searches what's printed for the room's words. The program has its own search, for names, and this
// one mustn't share it.
import ./things { Thing }

// Returns the things whose words are in the text, in any case, and even inside a longer word.
pub fn things_in(text: Str) -> List<Thing> {
  lower = text.lower_ascii()
  Thing.all.filter(thing => lower.contains(thing.name))
}

test things_in {
  ""                       => []
  "household mammal"       => []
  "Catherine"              => [:cat]
  "a WIG,\nand two lamps." => [:lamp, :wig]
}
