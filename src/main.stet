// The Rhyme Builds Up: a comic verse generator that reads and prints whole lines.
import cli
import io
import ./cast { Cast }
import ./couplets
import ./finale { Finale }
import ./scene
import ./score { Score }
import ./things { Thing }
import ./typed
import ./walk { Walk }

// Shuffle across a carpet in wool socks, dodging rhymes until they all discharge at once.
data Options {
  seed: Int?,  // take the same route as another run with this number
}

Options is cli.Cli { seed as "--seed N" }

const controls = `Press Enter to take a step, or type "reach" to put out a finger.`
const invitation = `Know the missing word? Type it, or ask for a "hint".`
const steps_between_reminders = 4
const taking_aim = "WEARER takes aim at RELATIVE's nose."

type Command = step | reach | quit | hint | help | guess(word: Text)

fn parse_command(line: Str) -> Command {
  first_word = typed.first_word(line) else return :step
  match first_word {
    "step" | "s" => :step
    "reach" | "r" | "finger" | "touch" | "zap" => :reach
    "quit" | "q" => :quit
    "hint" => :hint
    "help" => :help
    else => if typed.last_word(line) is some(word) { :guess(word) } else { :help }
  }
}

// The charge has to go somewhere, so the end of the input counts as reaching out.
fn read_command(edit input: io.Reader) -> Command {
  line = input.read_line() else return :reach
  parse_command(line.utf8_lossy())
}

// Returns none if the input has ended.
fn ask(edit input: io.Reader, question: Str) -> Text? {
  Console.print(question)
  answer = try input.read_line()
  answer.utf8_lossy()
}

// Returns none if the input ends before both people have been named.
fn introduce(edit input: io.Reader, seed: Int) -> Walk? {
  loop {
    wearer = try ask(edit input, `Who is wearing the socks? (Just a name, or as in "Ada, she".)`)
    relative = try ask(edit input, "And which unsuspecting relative is at the far end of the room?")
    if Walk.start(Cast(wearer, relative), seed) is some(walk) { return walk }
    Console.print("Those names give away nearly every rhyme in the room. Try shorter ones.")
  }
}

spec fn indented(lines: [Text]) -> [u8] { lines.flat_map(line => "  {line}\n".bytes) + ['\n'] }

fn show(lines: [Text]) {
  claim io.printed() == indented(lines)

  for line in lines { Console.print("  {line}") }
  Console.print("")
}

fn filled(cast: Cast, verse: [Text]) -> List<Text> {
  claim result.size == verse.size
  claim every at, line in verse { result[at] == cast.fill(line) }

  verse.map(line => cast.fill(line))
}

fn recite(cast: Cast, verse: [Text]) {
  claim io.printed() == indented(filled(cast, verse))

  show(filled(cast, verse))
}

fn take_step(edit walk: Walk, edit score: Score) {
  claim walk.charge.size == old walk.charge.size + 1 and walk.charge.starts_with(old walk.charge)

  // It prints the couplet for the word that it stored, then the picture of the new charge, and
  // nothing else but the invitation after the first step, or a reminder after a later one.
  claim if walk.charge.last() is some(stored) {
    couplet = couplets.dodging(stored, walk.charge.size)
    shown = indented(filled(walk.cast, couplet.lines()))
      + indented(scene.picture(walk.cast, walk.charge.size))
    if walk.charge.size == 1 {
      io.printed() == shown + "{invitation}\n".bytes
    } else {
      io.printed() == shown or io.printed() == shown + "{controls}\n".bytes
    }
  }

  dodged = walk.step()
  score.open(dodged)
  recite(walk.cast, couplets.dodging(dodged, walk.charge.size).lines())
  show(scene.picture(walk.cast, walk.charge.size))
  if walk.charge.size == 1 { Console.print(invitation) }
  if walk.charge.size % steps_between_reminders == 0 { Console.print(controls) }
}

fn answer_guess(edit score: Score, word: Str) {
  Console.print(score.guess(word)?.reply() else controls)
}

fn give_hint(edit score: Score) { Console.print(score.hint() else controls) }

fn give_help(score: Score) {
  Console.print(controls)
  if score.has_open_word() { Console.print(invitation) }
}

fn discharge(walk: Walk) {
  // It prints the aim, the spark if there's a charge, the whole finale once, and the apology.
  spec ending = finale.compose(walk.charge)
  spec spark = indented(["{"Z".repeat(walk.charge.size)}AP!"])
  claim io.printed()
    == indented(filled(walk.cast, [taking_aim]))
      + (if walk.charge.is_empty() { [] } else { spark })
      + indented(filled(walk.cast, ending.verse + ["    {ending.landing}."]))
      + indented(filled(walk.cast, [ending.apology]))

  Finale { verse, landing, apology } = finale.compose(walk.charge)
  recite(walk.cast, [taking_aim])
  if not walk.charge.is_empty() { show(["{"Z".repeat(walk.charge.size)}AP!"]) }
  recite(walk.cast, verse + ["    {landing}."])
  recite(walk.cast, [apology])
}

fn show_card(cast: Cast, score: Score) {
  if score.was_played() { recite(cast, score.card()) }
}

spec fn is_all_that_was_dodged(charge: [Thing]) -> Bool {
  Walk.step.calls.size == charge.size
    and every at, call in Walk.step.calls { call.result == charge[at] }
}

fn play(seed: Int) {
  // The spark comes when the player reaches out, and only then. Nothing is dodged after it.
  claim before discharge(_) { last read_command returned :reach and not discharge called }
  claim after read_command(_) returned :reach { discharge called }
  claim before take_step(_) { last read_command returned :step and not discharge called }

  // Every move before it was a step that was shown, and it lets out just what those steps dodged.
  claim before discharge(walk) {
    walk.charge.size == read_command.calls.size - 1 and walk.charge.size == take_step.calls.size
  }

  claim before discharge(walk) { is_all_that_was_dodged(walk.charge) }

  var input = io.stdin()
  Console.print("THE RHYME BUILDS UP\n")
  var walk = introduce(edit input, seed) else return
  var score = Score()
  Console.print("")
  show(scene.picture(walk.cast, 0))
  Console.print(controls)
  loop {
    invariant is_all_that_was_dodged(walk.charge)

    match read_command(edit input) {
      :step => take_step(edit walk, edit score)
      :guess(word) => answer_guess(edit score, word)
      :hint => give_hint(edit score)
      :help => give_help(score)
      :reach => break
      :quit => return
    }
  }

  discharge(walk)
  show_card(walk.cast, score)
}

// There's no other way to let the words out.
claim never uses finale.compose except [discharge]

fn main() -> u8 {
  // No walk is too short or too long, and no name too strange.
  claim never panics

  options = cli.read<Options>("rhyme") catch e { return cli.report(e) }
  play(options.seed else Random.below(Int.max_value())) catch e {
    return io.report(1, "rhyme: {e}")
  }

  0
}
