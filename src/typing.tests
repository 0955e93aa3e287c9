// The ways in which a person might type a word, and mean just that word.
import unicode

const surroundings: List<(Text, Text)> = [
  ("", ""),
  (" ", " "),
  ("\u{a0}", "\u{a0}"),
  (`"`, `"`),
  ("'", "'"),
  ("“", "”"),
  ("(", ")"),
  ("*", "*"),
]

const endings: List<Text> = ["", ".", ",", "!", "?", ":", "...", "…"]

pub fn spellings(word: Str) -> List<Text> {
  var typed = List<Text>()
  for (before, after) in surroundings {
    for ending in endings {
      typed.push("{before}{word}{ending}{after}")
      typed.push("{before}{word.upper_ascii()}{after}{ending}")
    }
  }

  typed
}

// Every character that has this Unicode property.
fn characters_with(property: Str) -> List<Char> {
  ranges = unicode.property_ranges(property) else panic("there's no such property")
  var found = List<Char>()
  for range in ranges.chunks(2) {
    for code in range[0]..=range[1] {
      found.push(Char.of(u32(code)) else panic("that isn't a character"))
    }
  }

  found
}

// An emoji that's put together in each of the ways that there are, and some invisible characters.
pub const sample_marks: List<Text> = [
  "🧀",
  "❤\u{fe0f}",
  "❤\u{fe0e}",
  "👍🏽",
  "🇬🇧",
  "#\u{fe0f}\u{20e3}",
  "*\u{20e3}",
  "🤷🏽\u{200d}♀\u{fe0f}",
  "👨\u{200d}👩\u{200d}👧",
  "🏴\u{e0067}\u{e0062}\u{e0077}\u{e006c}\u{e0073}\u{e007f}",
  "\u{ad}",
  "\u{200b}",
  "\u{200d}",
  "\u{200e}",
  "\u{fe0f}",
]

// Those, and every invisible character, and every picture that isn't a letter. Unicode's list of
// pictures has the places that it keeps for new emoji too.
pub fn all_marks() -> List<Text> {
  pictures = characters_with("Extended_Pictographic").filter(c => not unicode.is_letter(c))
  sample_marks
    + characters_with("Default_Ignorable_Code_Point").map(c => "{c}")
    + pictures.flat_map(c => ["{c}", "{c}\u{fe0f}"])
}
