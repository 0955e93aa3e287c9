// How to recognize a word that a player has typed, whatever its case and the punctuation round it.
// Here, punctuation includes spaces, symbols, emoji and invisible characters.
import unicode

const keycap = '\u{20e3}'
const emoji_selector = "\u{fe0f}"

// The first and last code of each range. They include the places that are kept for new emoji.
const pictures: List<Int> =
  unicode.property_ranges("Extended_Pictographic") else panic("Unicode has no pictures")

// A phone may have emoji that are too new for the tables to call them symbols.
fn is_new_emoji(c: Char) -> Bool {
  unicode.category(c) is :unassigned
    and pictures.chunks(2).any(range => range is [first, last] and first <= Int(c) <= last)
}

// An emoji is made of symbols, and the invisible characters that join and style them.
fn is_always_punctuation(c: Char) -> Bool {
  c.is_space()
    or unicode.is_punctuation_or_symbol(c)
    or unicode.is_default_ignorable(c)
    or is_new_emoji(c)
}

// Only a keycap depends on the text before it. On a digit or a letter it's part of the word, with
// or without a selector in between. Anywhere else it's punctuation.
fn is_punctuation(c: Char, before: Str = "") -> Bool {
  if c != keycap { return is_always_punctuation(c) }
  var rest = before.trim_suffix(emoji_selector)
  base = rest.next_back() else return true
  base == keycap or is_always_punctuation(base)
}

// Returns the line from its start to the end of its last word, so `(Is it the cat?) ` gives
// `(Is it the cat`. It's empty if the line has only punctuation.
pub fn without_closing_punctuation(line: Str) -> Str {
  var kept = line, before = line
  while before.next_back() is some(last) and is_punctuation(last, before) { kept = before }
  kept
}

// Returns the word in lower case, without the punctuation round it. Any inside it is kept, so that
// "R.I.P." isn't taken for "r".
pub fn bare(word: Str) -> Text {
  (_, rest) = unicode.split_prefix_where(without_closing_punctuation(word), c => is_punctuation(c))
  rest.lower_ascii()
}

// Returns the first word, bare, or none if the line is blank.
pub fn first_word(line: Str) -> Text? { bare(try unicode.words(line).first()) }

// Returns the last word, bare, or none if the line has only punctuation.
pub fn last_word(line: Str) -> Text? {
  bare(try unicode.words(without_closing_punctuation(line)).last())
}

// Reads "s o u p". Returns none unless there are two or more words, and each is one letter.
pub fn spelled_word(line: Str) -> Text? {
  var spelled = ""
  for word in unicode.words(line) {
    letter = bare(word)
    if letter.is_empty() { continue }
    if letter.bytes is not ['a'..='z'] { return none }
    spelled.add(letter)
  }

  if spelled.size >= 2 { spelled } else { none }
}
