// The Rhyme Builds Up: a comic verse generator that reads and prints whole lines.
import cli
import io
import ./cast { Cast }
import ./couplets
import ./finale { Finale }
import ./scene
import ./walk { Walk }

// Shuffle across a carpet in wool socks, dodging rhymes until they all discharge at once.
data Options {
  seed: Int?,  // take the same route as another run with this number
}

Options is cli.Cli { seed as "--seed N" }

const controls = `Press Enter to take a step, or type "reach" to put out a finger.`
const steps_between_reminders = 4

type Command = step | reach | quit

// Returns none if the line isn't understood.
fn parse_command(line: Str) -> Command? {
  first_word = line.words().first() else return :step
  match first_word.trim_chars(ascii_set(`".!`)).lower_ascii() {
    "step" | "s" => :step
    "reach" | "r" | "finger" | "touch" | "zap" => :reach
    "quit" | "q" => :quit
    else => none
  }
}

// The charge has to go somewhere, so the end of the input counts as reaching out.
fn read_command(edit input: io.Reader) -> Command {
  while input.read_line() is some(line) {
    if parse_command(line.utf8_lossy()) is some(command) { return command }

    // The line may be a guess at a withheld word, so it's never repeated back.
    Console.print(controls)
  }

  :reach
}

// Returns none if the input has ended.
fn ask(edit input: io.Reader, question: Str) -> Text? {
  Console.print(question)
  answer = try input.read_line()
  answer.utf8_lossy()
}

// Returns none if the input ends before both people have been named.
fn introduce(edit input: io.Reader, seed: Int) -> Walk? {
  loop {
    wearer = try ask(edit input, `Who is wearing the socks? (Just a name, or as in "Ada, she".)`)
    relative = try ask(edit input, "And which unsuspecting relative is at the far end of the room?")
    if Walk.start(Cast(wearer, relative), seed) is some(walk) { return walk }
    Console.print("Those names give away nearly every rhyme in the room. Try shorter ones.")
  }
}

fn show(lines: [Text]) {
  for line in lines { Console.print("  {line}") }
  Console.print("")
}

fn recite(cast: Cast, verse: [Text]) { show(verse.map(line => cast.fill(line))) }

fn take_step(edit walk: Walk) {
  dodged = walk.step()
  recite(walk.cast, couplets.dodging(dodged, walk.charge.size).lines())
  show(scene.picture(walk.cast, walk.charge.size))
  if walk.charge.size % steps_between_reminders == 0 { Console.print(controls) }
}

fn discharge(walk: Walk) {
  Finale { verse, landing, apology } = finale.compose(walk.charge)
  recite(walk.cast, ["WEARER takes aim at RELATIVE's nose."])
  if not walk.charge.is_empty() { show(["{"Z".repeat(walk.charge.size)}AP!"]) }
  recite(walk.cast, verse + ["    {landing}."])
  recite(walk.cast, [apology])
}

fn play(seed: Int) {
  var input = io.stdin()
  Console.print("THE RHYME BUILDS UP\n")
  var walk = introduce(edit input, seed) else return
  Console.print("")
  show(scene.picture(walk.cast, 0))
  Console.print(controls)
  loop {
    match read_command(edit input) {
      :step => take_step(edit walk)
      :reach => return discharge(walk)
      :quit => return
    }
  }
}

fn main() -> u8 {
  options = cli.read<Options>("rhyme") catch e { return cli.report(e) }
  play(options.seed else Random.below(Int.max_value())) catch e {
    return io.report(1, "rhyme: {e}")
  }

  0
}
