// The two people in the room, and how they're written into the verse.
import unicode
import ./answers { pronoun_by_title, split_pronoun }
import ./pronouns { Pronoun }
import ./things { Thing }

pub data Cast { wearer: Text, pronoun: Pronoun, relative: Text }

const usual_wearer = "Nigel"
const usual_relative = "Aunt Maud"

// Takes the two answers as they were typed. Either may end with a pronoun, as in "Ada, she".
pub fn Cast.new(wearer_answer: Str, relative_answer: Str) -> Cast {
  (wearer, given) = split_pronoun(wearer_answer)
  (relative, _) = split_pronoun(relative_answer)
  Cast {
    wearer: if wearer.is_blank() { usual_wearer } else { wearer },
    pronoun: given else if wearer.is_blank() { :he } else { pronoun_by_title(wearer) },
    relative: if relative.is_blank() { usual_relative } else { relative },
  }
}

// The letters that a reader would see, without their case or width, or anything invisible.
// Accents are split off, since one that joined a word's last letter would hide the word.
fn as_read(name: Str) -> Text {
  var visible = ""
  for letter in unicode.fold_full(unicode.nfkd(name)).chars {
    if not unicode.is_default_ignorable(letter) { visible.push_char(letter) }
  }

  visible
}

// Whether printing one of the names would print the thing's word, as "Catherine" does.
pub fn Cast.gives_away(self, thing: Thing) -> Bool {
  as_read(@wearer).contains(thing.name) or as_read(@relative).contains(thing.name)
}

// Text is written with "he", "him" and "his" for the wearer, and WEARER and RELATIVE for the names.
// A verb after "he" has to suit "they" too. What's put in isn't read again, so any name is safe.
pub fn Cast.fill(self, template: Str) -> Text {
  var filled = "", rest = template
  while not rest.is_empty() {
    (word, after_word) = unicode.split_prefix_where(rest, unicode.is_letter)
    (gap, after_gap) = unicode.split_prefix_where(after_word, c => not unicode.is_letter(c))
    filled.add(@word_for(word, is_first: filled.is_empty()))
    filled.add(if ends_in_stop(filled) { gap.trim_prefix(".") } else { gap })
    rest = after_gap
  }

  filled
}

// A name such as "Tom Jr." can end a sentence by itself.
fn ends_in_stop(text: Str) -> Bool { [".", "!", "?", "…"].any(stop => text.ends_with(stop)) }

fn Cast.word_for(self, word: Str, is_first: Bool) -> Text {
  match word {
    "he" => @pronoun.name
    "He" => capitalized(@pronoun.name)
    "him" => @pronoun.object
    "his" => @pronoun.possessive
    "His" => capitalized(@pronoun.possessive)
    "WEARER" => if is_first { capitalized(@wearer) } else { @wearer }
    "RELATIVE" => if is_first { capitalized(@relative) } else { @relative }
    else => word
  }
}

fn capitalized(text: Str) -> Text {
  first = text.chars.first() else return ""
  "{unicode.title_char(first)}" + text.trim_prefix("{first}")
}
