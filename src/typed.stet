// How to recognize a word that a player has typed, whatever its case and the punctuation round it.
import unicode

const keycap = '\u{20e3}'

// A keycap is typed with or without the selector that asks for an emoji.
const keycap_endings: List<Text> = ["{keycap}", "\u{fe0f}{keycap}"]

// The first and last code of each range. They include the places that are kept for new emoji.
const pictures: List<Int> =
  unicode.property_ranges("Extended_Pictographic") else panic("Unicode has no pictures")

// A phone may have emoji that are too new for the tables to call them symbols.
fn is_new_emoji(c: Char) -> Bool {
  unicode.category(c) is :unassigned
    and pictures.chunks(2).any(range => range is [first, last] and first <= Int(c) <= last)
}

// An emoji is made of symbols, the invisible characters that join and style them, and keycaps.
fn is_padding(c: Char) -> Bool {
  c.is_space()
    or unicode.is_punctuation_or_symbol(c)
    or unicode.is_default_ignorable(c)
    or c == keycap
    or is_new_emoji(c)
}

// Punctuation inside a word is kept, so that "R.I.P." isn't taken for "r".
pub fn bare(word: Str) -> Text {
  unicode.split_prefix_where(without_closing_marks(word), is_padding).1.lower_ascii()
}

// Returns the first word, bare, or none if the line is blank.
pub fn first_word(line: Str) -> Text? { bare(try unicode.words(line).first()) }

// Returns the last word, bare, or none if the line has only spaces and punctuation.
pub fn last_word(line: Str) -> Text? { bare(try unicode.words(without_closing_marks(line)).last()) }

// Reads "s o u p". Returns none unless there are two or more words, and each is one letter.
pub fn spelled_word(line: Str) -> Text? {
  var spelled = ""
  for word in unicode.words(line) {
    letter = bare(word)
    if letter.is_empty() { continue }
    if letter.bytes is not ['a'..='z'] { return none }
    spelled.add(letter)
  }

  if spelled.size >= 2 { spelled } else { none }
}

pub fn without_closing_marks(line: Str) -> Str {
  (words, marks) = unicode.split_suffix_where(line, is_padding)
  if words.is_empty() { return words }

  // A keycap on a digit or a letter is part of the word.
  for cap in keycap_endings {
    if marks.starts_with(cap) { return line.first_bytes(words.size + cap.size) }
  }

  words
}
