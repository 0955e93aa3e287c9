// The two people in the room, and how they're written into the verse.
import printf
import unicode
import ./things { Thing }
import ./typed

pub table Pronoun | object: Str | possessive: Str {
  he              | "him"       | "his"
  she             | "her"       | "her"
  they            | "them"      | "their"
}

pub data Cast { wearer: Text, pronoun: Pronoun, relative: Text }

const usual_wearer = "Nigel"
const usual_relative = "Aunt Maud"

// Takes the two answers as they were typed. Either may end with a pronoun, as in "Ada, she".
pub fn Cast.new(wearer_answer: Str, relative_answer: Str) -> Cast {
  (wearer, given) = split_pronoun(tidy(wearer_answer))
  (relative, _) = split_pronoun(tidy(relative_answer))
  Cast {
    wearer: if wearer.is_blank() { usual_wearer } else { wearer },
    pronoun: given else if wearer.is_blank() { :he } else { pronoun_by_title(wearer) },
    relative: if relative.is_blank() { usual_relative } else { relative },
  }
}

fn tidy(answer: Str) -> Text {
  printf.replace_control_chars(unicode.words(answer).join(" "))
}

// Takes off one pronoun at most. The name is what's left, which may be nothing.
fn split_pronoun(answer: Str) -> (Text, Pronoun?) {
  (name, pronoun) = (cut_at_brackets(answer) else cut_at_comma(answer)) else return (answer, none)
  (name, pronoun)
}

// The start of the answer, as far as the end of any pronoun's word. If the last brackets open with
// a pronoun and a slash, the rest of them is left out, so that nothing in it is read.
fn up_to_pronoun(answer: Str) -> Str {
  if last_brackets_start(answer) is some(start)
      and answer.slice(start, answer.size) is some(inside) {
    if inside.cut('/') is (word, some(_)) and parse_pronoun(word) is not none {
      return typed.without_closing_marks(answer.first_bytes(start + word.size))
    }
  }

  typed.without_closing_marks(answer)
}

// Finds the outermost pair of round brackets that has the answer's last word in it, and returns the
// position just inside.
fn last_brackets_start(answer: Str) -> Size? {
  words_end = typed.without_closing_marks(answer).size
  var unclosed = List<Size>(), outermost: Size? = none
  for at, byte in answer.bytes {
    if byte == '(' { unclosed.push(at + 1) }
    if byte == ')' and unclosed.pop() is some(start) and start < words_end <= at {
      outermost = start
    }
  }

  outermost
}

// Reads "Ada, she".
fn cut_at_comma(answer: Str) -> (Text, Pronoun)? {
  (name, some(ending)) = up_to_pronoun(answer).cut_last(',') else return none
  (unquoted(name, answer.trim_prefix("{name},")).trim(), try parse_pronoun(ending))
}

// Reads "Ada (she)".
fn cut_at_brackets(answer: Str) -> (Text, Pronoun)? {
  (before, some(inside)) = up_to_pronoun(answer).cut_last('(') else return none
  closing = answer.trim_prefix("{before}({inside}")
  if inside.has(')') or not closing.has(')') { return none }

  // In "Ada, (she)" and "Ada, she/(they)" the brackets are only punctuation.
  marks = before.trim_prefix(typed.without_closing_marks(before))
  if (marks.has(',') or marks.has('/')) and cut_at_comma(answer) is not none { return none }

  (name, opening) = typed.split_opening_marks(before)
  (unquoted(name, opening + inside + closing).trim(), try parse_pronoun(inside))
}

// "her" and "she/her" will do for "she".
fn parse_pronoun(words: Str) -> Pronoun? {
  word = typed.bare(words.cut('/').0)
  Pronoun.all.first_where(pronoun => word == pronoun.name or word == pronoun.object)
}

const quotes: List<(Text, Text)> = [(`"`, `"`), ("'", "'"), ("“", "”"), ("‘", "’")]

// The question shows "Ada, she" in quotes. One that closes after the pronoun isn't part of the
// name.
fn unquoted(name: Str, ending: Str) -> Text {
  for (open, close) in quotes {
    is_closed_later = ending.contains(close) and not ending.trim().starts_with(open)
    if is_closed_later and name.strip_prefix(open) is some(inside) { return inside }
  }

  name
}

fn pronoun_by_title(name: Str) -> Pronoun {
  // A full stop ends a title even with no space after it, as in "Mrs.Pym".
  title = typed.first_word(name.cut('.').0) else return :they
  match title {
    "mr" | "sir" | "lord" | "uncle" | "dad" | "daddy" | "father" => :he
    "grandpa" | "grandad" | "granddad" => :he
    "mrs" | "ms" | "miss" | "lady" | "aunt" | "auntie" | "aunty" => :she
    "mum" | "mummy" | "mom" | "mother" | "gran" | "granny" | "grannie" | "grandma" | "nana" => :she
    else => :they
  }
}

// The letters that a reader would see, without their case or width, or anything invisible.
// Accents are split off, since one that joined a word's last letter would hide the word.
fn as_read(name: Str) -> Text {
  var visible = ""
  for letter in unicode.fold_full(unicode.nfkd(name)).chars {
    if not unicode.is_default_ignorable(letter) { visible.push_char(letter) }
  }

  visible
}

// Whether printing one of the names would print the thing's word, as "Catherine" does.
pub fn Cast.gives_away(self, thing: Thing) -> Bool {
  as_read(@wearer).contains(thing.name) or as_read(@relative).contains(thing.name)
}

// Text is written with "he", "him" and "his" for the wearer, and WEARER and RELATIVE for the names.
// A verb after "he" has to suit "they" too. What's put in isn't read again, so any name is safe.
pub fn Cast.fill(self, template: Str) -> Text {
  var filled = "", rest = template
  while not rest.is_empty() {
    (word, after_word) = unicode.split_prefix_where(rest, unicode.is_letter)
    (gap, after_gap) = unicode.split_prefix_where(after_word, c => not unicode.is_letter(c))
    filled.add(@word_for(word, is_first: filled.is_empty()))
    filled.add(if ends_in_stop(filled) { gap.trim_prefix(".") } else { gap })
    rest = after_gap
  }

  filled
}

// A name such as "Tom Jr." can end a sentence by itself.
fn ends_in_stop(text: Str) -> Bool { [".", "!", "?", "…"].any(stop => text.ends_with(stop)) }

fn Cast.word_for(self, word: Str, is_first: Bool) -> Text {
  match word {
    "he" => @pronoun.name
    "He" => capitalized(@pronoun.name)
    "him" => @pronoun.object
    "his" => @pronoun.possessive
    "His" => capitalized(@pronoun.possessive)
    "WEARER" => if is_first { capitalized(@wearer) } else { @wearer }
    "RELATIVE" => if is_first { capitalized(@relative) } else { @relative }
    else => word
  }
}

fn capitalized(text: Str) -> Text {
  first = text.chars.first() else return ""
  "{unicode.title_char(first)}" + text.trim_prefix("{first}")
}
