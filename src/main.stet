// The Rhyme Builds Up: a comic verse generator that reads and prints whole lines.
import cli
import io
import ./couplets
import ./finale
import ./walk { Walk }

// Shuffle across a carpet in wool socks, dodging rhymes until they all discharge at once.
data Options {
  seed: Int?,  // take the same route as another run with this number
}

Options is cli.Cli { seed as "--seed N" }

const controls = `Press Enter to take a step, or type "reach" to put out a finger.`

type Command = step | reach | quit

// Returns none if the line isn't understood.
fn parse_command(line: Str) -> Command? {
  first_word = line.words().first() else return :step
  match first_word.trim_chars(ascii_set(`".!`)).lower_ascii() {
    "step" | "s" => :step
    "reach" | "r" | "finger" | "touch" | "zap" => :reach
    "quit" | "q" => :quit
    else => none
  }
}

// The charge has to go somewhere, so the end of the input counts as reaching out.
fn read_command(edit input: io.Reader) -> Command {
  while input.read_line() is some(line) {
    if parse_command(line.utf8_lossy()) is some(command) { return command }

    // The line may be a guess at a withheld word, so it's never repeated back.
    Console.print(controls)
  }

  :reach
}

fn print_verse(lines: [Text]) {
  for line in lines { Console.print("  {line}") }
}

fn play(seed: Int) {
  var input = io.stdin(), walk = Walk(seed)
  Console.print(controls)
  loop {
    match read_command(edit input) {
      :step => print_verse(couplets.dodging(walk.step()).lines())
      :reach => break
      :quit => return
    }
  }

  print_verse(finale.verse(walk.charge) + [finale.landing])
  Console.print(finale.apology)
}

fn main() -> u8 {
  options = cli.read<Options>("rhyme") catch e { return cli.report(e) }
  play(options.seed else Random.below(Int.max_value())) catch e {
    return io.report(1, "rhyme: {e}")
  }

  0
}
