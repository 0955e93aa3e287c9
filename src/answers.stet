// Reads an answer to either question about who is in the room: a name, and perhaps a pronoun.
//
// First the answer's tail is set aside. In the body that's left, the pronoun is what follows the
// last comma or the last opening bracket, and the name is what comes before. If neither is followed
// by a pronoun, the whole answer is the name.
//
//   Answer                    Body              Tail              Name
//   Smith, Jo, she!           Smith, Jo, she    !                 Smith, Jo
//   Ada (she/her (mostly))    Ada (she          /her (mostly))    Ada
//   Ted (retired)             Ted (retired      )                 Ted (retired)
import printf
import unicode
import ./pronouns { Pronoun }
import ./typed

// A body that has been cut in two. `ending` is the pronoun as it was typed, with its punctuation,
// but without the comma or the bracket at the cut.
data Cut { name: Str, ending: Text, pronoun: Pronoun }

// Takes off one pronoun at most. The name is what's left, which may be nothing.
pub fn split_pronoun(line: Str) -> (Text, Pronoun?) {
  answer = tidy(line)
  (body, tail) = split_tail(answer)
  cut = find_cut(body, tail) else return (answer, none)
  (unquoted(cut.name, cut.ending + tail).trim(), cut.pronoun)
}

fn tidy(answer: Str) -> Text {
  printf.replace_control_chars(unicode.words(answer).join(" "))
}

// Returns the body and the tail. The tail is the punctuation that ends the answer. If the last
// brackets open with a pronoun and a slash, it's all that follows that pronoun, so that no comma or
// bracket in there can be taken for the start of another.
fn split_tail(answer: Str) -> (Str, Str) {
  end = slash_after_bracketed_pronoun(answer) else answer.size
  body = typed.without_closing_punctuation(answer.first_bytes(end))
  (body, answer.last_bytes(answer.size - body.size))
}

// Returns the position of the slash, if the last brackets open with a pronoun and a slash.
fn slash_after_bracketed_pronoun(answer: Str) -> Size? {
  start = try outer_brackets_start(answer)
  rest = try answer.slice(start, answer.size)
  (word, some(_)) = rest.cut('/') else return none
  if parse_pronoun(word) is none { none } else { start + word.size }
}

// Finds the outermost pair of round brackets that has the answer's last word in it, and returns the
// position just inside. It has to match them up, since any number may nest after a slash.
fn outer_brackets_start(answer: Str) -> Size? {
  words_end = typed.without_closing_punctuation(answer).size
  var unclosed = List<Size>(), outermost: Size? = none
  for at, byte in answer.bytes {
    if byte == '(' { unclosed.push(at + 1) }
    if byte == ')' and unclosed.pop() is some(start) and start < words_end <= at {
      outermost = start
    }
  }

  outermost
}

// A body may be cut in both ways, as "Ada, he/him (she" can. The bracket comes first, unless a
// comma or a slash leads straight up to it. In "Ada, (she)" and "Ada, she/(they)" it's only
// punctuation.
fn find_cut(body: Str, tail: Str) -> Cut? {
  if has_comma_or_slash_at_bracket(body) {
    cut_at_comma(body) else cut_at_bracket(body, tail)
  } else {
    cut_at_bracket(body, tail) else cut_at_comma(body)
  }
}

fn has_comma_or_slash_at_bracket(body: Str) -> Bool {
  (before, some(_)) = body.cut_last('(') else return false
  punctuation = before.trim_prefix(typed.without_closing_punctuation(before))
  punctuation.has(',') or punctuation.has('/')
}

// Reads "Ada, she".
fn cut_at_comma(body: Str) -> Cut? {
  (name, some(ending)) = body.cut_last(',') else return none
  Cut { name, ending, pronoun: try parse_pronoun(ending) }
}

// Reads "Ada (she", if the tail closes the bracket. This one needs no matching up: any that nest
// after a slash are in the tail, so the pronoun's own bracket is the last in the body.
fn cut_at_bracket(body: Str, tail: Str) -> Cut? {
  (before, some(inside)) = body.cut_last('(') else return none
  if inside.has(')') or not tail.has(')') { return none }
  pronoun = try parse_pronoun(inside)
  (name, opening) = split_off_opening(before)
  Cut { name, ending: opening + inside, pronoun }
}

// Splits the text before a bracket into the name, and the punctuation that goes with the bracket:
// any that follows a space, or else any more brackets. The full stop of "Tom Jr." is the name's.
fn split_off_opening(before: Str) -> (Str, Str) {
  (name, after_space) = unicode.split_suffix_where(before, c => not c.is_space())
  if typed.bare(after_space).is_empty() { return (name, after_space) }
  unicode.split_suffix_where(before, c => c == '(')
}

// "her" and "she/her" will do for "she".
fn parse_pronoun(words: Str) -> Pronoun? {
  word = typed.bare(words.cut('/').0)
  Pronoun.all.first_where(pronoun => word == pronoun.name or word == pronoun.object)
}

const quotes: List<(Text, Text)> = [(`"`, `"`), ("'", "'"), ("“", "”"), ("‘", "’")]

// The question shows "Ada, she" in quotes. One that closes after the pronoun isn't part of the
// name.
fn unquoted(name: Str, ending: Str) -> Text {
  for (open, close) in quotes {
    is_closed_later = ending.contains(close) and not ending.trim().starts_with(open)
    if is_closed_later and name.strip_prefix(open) is some(inside) { return inside }
  }

  name
}

pub fn pronoun_by_title(name: Str) -> Pronoun {
  // A full stop ends a title even with no space after it, as in "Mrs.Pym".
  title = typed.first_word(name.cut('.').0) else return :they
  match title {
    "mr" | "sir" | "lord" | "uncle" | "dad" | "daddy" | "father" => :he
    "grandpa" | "grandad" | "granddad" => :he
    "mrs" | "ms" | "miss" | "lady" | "aunt" | "auntie" | "aunty" => :she
    "mum" | "mummy" | "mom" | "mother" | "gran" | "granny" | "grannie" | "grandma" | "nana" => :she
    else => :they
  }
}
