// The ways in which a person might type a word, and mean just that word.

const surroundings: List<(Text, Text)> = [
  ("", ""),
  (" ", " "),
  ("\u{a0}", "\u{a0}"),
  (`"`, `"`),
  ("'", "'"),
  ("“", "”"),
  ("(", ")"),
  ("*", "*"),
]

const endings: List<Text> = ["", ".", ",", "!", "?", ":", "...", "…"]

pub fn spellings(word: Str) -> List<Text> {
  var typed = List<Text>()
  for (before, after) in surroundings {
    for ending in endings {
      typed.push("{before}{word}{ending}{after}")
      typed.push("{before}{word.upper_ascii()}{after}{ending}")
    }
  }

  typed
}
