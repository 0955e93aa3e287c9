// Reads the answer to a question about who is in the room.
import printf
import unicode
import ./pronouns { Pronoun }
import ./typed

fn tidy(answer: Str) -> Text {
  printf.replace_control_chars(unicode.words(answer).join(" "))
}

// Takes off one pronoun at most. The name is what's left, which may be nothing.
pub fn split_pronoun(line: Str) -> (Text, Pronoun?) {
  answer = tidy(line)
  (name, pronoun) = (cut_at_brackets(answer) else cut_at_comma(answer)) else return (answer, none)
  (name, pronoun)
}

// The start of the answer, as far as the end of any pronoun's word. If the last brackets open with
// a pronoun and a slash, the rest of them is left out, so that nothing in it is read.
fn up_to_pronoun(answer: Str) -> Str {
  if last_brackets_start(answer) is some(start)
      and answer.slice(start, answer.size) is some(inside) {
    if inside.cut('/') is (word, some(_)) and parse_pronoun(word) is not none {
      return typed.without_closing_marks(answer.first_bytes(start + word.size))
    }
  }

  typed.without_closing_marks(answer)
}

// Finds the outermost pair of round brackets that has the answer's last word in it, and returns the
// position just inside.
fn last_brackets_start(answer: Str) -> Size? {
  words_end = typed.without_closing_marks(answer).size
  var unclosed = List<Size>(), outermost: Size? = none
  for at, byte in answer.bytes {
    if byte == '(' { unclosed.push(at + 1) }
    if byte == ')' and unclosed.pop() is some(start) and start < words_end <= at {
      outermost = start
    }
  }

  outermost
}

// Reads "Ada, she".
fn cut_at_comma(answer: Str) -> (Text, Pronoun)? {
  (name, some(ending)) = up_to_pronoun(answer).cut_last(',') else return none
  (unquoted(name, answer.trim_prefix("{name},")).trim(), try parse_pronoun(ending))
}

// Reads "Ada (she)".
fn cut_at_brackets(answer: Str) -> (Text, Pronoun)? {
  (before, some(inside)) = up_to_pronoun(answer).cut_last('(') else return none
  closing = answer.trim_prefix("{before}({inside}")
  if inside.has(')') or not closing.has(')') { return none }

  // In "Ada, (she)" and "Ada, she/(they)" the brackets are only punctuation.
  marks = before.trim_prefix(typed.without_closing_marks(before))
  if (marks.has(',') or marks.has('/')) and cut_at_comma(answer) is not none { return none }

  (name, opening) = split_opening_marks(before)
  (unquoted(name, opening + inside + closing).trim(), try parse_pronoun(inside))
}

// Splits off the marks that belong to whatever was typed next: any that follow a space, and any
// opening brackets. The full stop of "Tom Jr." stays where it is.
fn split_opening_marks(line: Str) -> (Str, Str) {
  (earlier, after_space) = unicode.split_suffix_where(line, c => not c.is_space())
  if typed.bare(after_space).is_empty() { return (earlier, after_space) }
  unicode.split_suffix_where(line, c => c == '(')
}

// "her" and "she/her" will do for "she".
fn parse_pronoun(words: Str) -> Pronoun? {
  word = typed.bare(words.cut('/').0)
  Pronoun.all.first_where(pronoun => word == pronoun.name or word == pronoun.object)
}

const quotes: List<(Text, Text)> = [(`"`, `"`), ("'", "'"), ("“", "”"), ("‘", "’")]

// The question shows "Ada, she" in quotes. One that closes after the pronoun isn't part of the
// name.
fn unquoted(name: Str, ending: Str) -> Text {
  for (open, close) in quotes {
    is_closed_later = ending.contains(close) and not ending.trim().starts_with(open)
    if is_closed_later and name.strip_prefix(open) is some(inside) { return inside }
  }

  name
}

pub fn pronoun_by_title(name: Str) -> Pronoun {
  // A full stop ends a title even with no space after it, as in "Mrs.Pym".
  title = typed.first_word(name.cut('.').0) else return :they
  match title {
    "mr" | "sir" | "lord" | "uncle" | "dad" | "daddy" | "father" => :he
    "grandpa" | "grandad" | "granddad" => :he
    "mrs" | "ms" | "miss" | "lady" | "aunt" | "auntie" | "aunty" => :she
    "mum" | "mummy" | "mom" | "mother" | "gran" | "granny" | "grannie" | "grandma" | "nana" => :she
    else => :they
  }
}
