// How to recognize a word that a player has typed, whatever its case and the punctuation round it.
import unicode

fn is_padding(c: Char) -> Bool { c.is_space() or unicode.is_punctuation_or_symbol(c) }

// Punctuation inside a word is kept, so that "R.I.P." isn't taken for "r".
pub fn bare(word: Str) -> Text { unicode.trim_where(word, is_padding).lower_ascii() }

// Returns the first word, bare, or none if the line is blank.
pub fn first_word(line: Str) -> Text? { bare(try unicode.words(line).first()) }

// Returns the last word, bare, or none if the line has only spaces and punctuation.
pub fn last_word(line: Str) -> Text? { bare(try unicode.words(without_closing_marks(line)).last()) }

pub fn without_closing_marks(line: Str) -> Str { unicode.split_suffix_where(line, is_padding).0 }

// Splits off the marks that belong to whatever was typed next: any that follow a space, and any
// opening brackets. The full stop of "Tom Jr." stays where it is.
pub fn split_opening_marks(line: Str) -> (Str, Str) {
  (earlier, last_word) = unicode.split_suffix_where(line, c => not c.is_space())
  if bare(last_word).is_empty() { return (earlier, last_word) }
  unicode.split_suffix_where(line, c => c == '(')
}
