// What a line means, when it's typed during the walk.
import ./typed

const escape = '\u{1b}'  // An arrow key sends this, and then a few letters.

pub type Command = step | reach | quit | hint | help | guess(word: Text)

pub fn parse_command(line: Str) -> Command {
  // An arrow key never makes a move or a guess.
  claim if line.has('\u{1b}') { result == :help }

  if line.has(escape) { return :help }

  // This comes before the moves, since "s o u p" begins with one.
  if typed.spelled_word(line) is some(word) { return :guess(word) }

  first_word = typed.first_word(line) else return :step
  match first_word {
    "step" | "s" => :step
    "reach" | "r" | "finger" | "touch" | "zap" => :reach
    "quit" | "q" => :quit
    "hint" => :hint
    "help" => :help
    else => if typed.last_word(line) is some(word) { :guess(word) } else { :help }
  }
}
