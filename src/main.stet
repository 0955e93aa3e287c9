// The Rhyme Builds Up: a comic verse generator that reads and prints whole lines.
import cli
import io
import ./cast { Cast }
import ./commands { Command, parse_command }
import ./couplets
import ./finale { Finale }
import ./scene
import ./score { Round, Score }
import ./things { Thing }
import ./walk { Walk }

// Shuffle across a carpet in wool socks, dodging rhymes until they all discharge at once.
data Options {
  seed: Int?,  // take the same route as another run with this number
}

Options is cli.Cli { seed as "--seed N" }

const controls = `Press Enter to take a step, or type "reach" to put out a finger.`
const invitation = `Know the missing word? Type it, or ask for a "hint".`
const steps_between_reminders = 4
const taking_aim = "WEARER takes aim at RELATIVE's nose."

// The charge has to go somewhere, so the end of the input counts as reaching out.
fn read_command(edit input: io.Reader) -> Command {
  line = input.read_line() else return :reach
  parse_command(line.utf8_lossy())
}

// Returns none if the input has ended.
fn ask(edit input: io.Reader, question: Str) -> Text? {
  Console.print(question)
  answer = try input.read_line()
  answer.utf8_lossy()
}

// Returns none if the input ends before both people have been named.
fn introduce(edit input: io.Reader, seed: Int) -> Walk? {
  claim if succeeds and result is some(walk) { walk.charge.is_empty() }

  loop {
    wearer = try ask(edit input, `Who is wearing the socks? (Just a name, or as in "Ada, she".)`)
    relative = try ask(edit input, "And which unsuspecting relative is at the far end of the room?")
    if Walk.start(Cast(wearer, relative), seed) is some(walk) { return walk }
    Console.print("Those names give away nearly every rhyme in the room. Try shorter ones.")
  }
}

spec fn indented(lines: [Text]) -> [u8] { lines.flat_map(line => "  {line}\n".bytes) + ['\n'] }

fn show(lines: [Text]) {
  claim io.printed() == indented(lines)

  for line in lines { Console.print("  {line}") }
  Console.print("")
}

fn filled(cast: Cast, verse: [Text]) -> List<Text> {
  claim result.size == verse.size
  claim every at, line in verse { result[at] == cast.fill(line) }

  verse.map(line => cast.fill(line))
}

fn recite(cast: Cast, verse: [Text]) {
  claim io.printed() == indented(filled(cast, verse))

  show(filled(cast, verse))
}

fn take_step(edit walk: Walk, edit score: Score) {
  // It dodges one word, which is stored after the others and is then the one to guess.
  claim Walk.step.calls.size == 1
  claim Walk.step.calls[0].result is some(thing)
    and walk.charge == old walk.charge + [thing]
    and score.rounds == old score.rounds + [Round { thing }]

  // It prints the couplet for the word that it stored, then the picture of the new charge, and
  // nothing else but the invitation after the first step, or a reminder after a later one.
  claim if walk.charge.last() is some(stored) {
    couplet = couplets.dodging(stored, walk.charge.size)
    shown = indented(filled(walk.cast, couplet.lines()))
      + indented(scene.picture(walk.cast, walk.charge.size))
    if walk.charge.size == 1 {
      io.printed() == shown + "{invitation}\n".bytes
    } else {
      io.printed() == shown or io.printed() == shown + "{controls}\n".bytes
    }
  }

  dodged = walk.step()
  score.open(dodged)
  recite(walk.cast, couplets.dodging(dodged, walk.charge.size).lines())
  show(scene.picture(walk.cast, walk.charge.size))
  if walk.charge.size == 1 { Console.print(invitation) }
  if walk.charge.size % steps_between_reminders == 0 { Console.print(controls) }
}

fn answer_guess(edit score: Score, word: Str) {
  // The player is told the verdict, and nothing else.
  claim last Score.guess returned verdict
    and io.printed() == "{verdict?.reply() else controls}\n".bytes

  Console.print(score.guess(word)?.reply() else controls)
}

fn give_hint(edit score: Score) {
  // It takes one hint, and prints that and nothing else.
  claim Score.hint.calls.size == 1
  claim last Score.hint returned line and io.printed() == "{line else controls}\n".bytes

  Console.print(score.hint() else controls)
}

fn give_help(score: Score) {
  Console.print(controls)
  if score.has_open_word() { Console.print(invitation) }
}

fn discharge(walk: Walk) {
  // It prints the aim, the spark if there's a charge, the whole finale once, and the apology.
  spec ending = finale.compose(walk.charge)
  spec spark = indented(["{"Z".repeat(walk.charge.size)}AP!"])
  claim io.printed()
    == indented(filled(walk.cast, [taking_aim]))
      + (if walk.charge.is_empty() { [] } else { spark })
      + indented(filled(walk.cast, ending.verse + ["    {ending.landing}."]))
      + indented(filled(walk.cast, [ending.apology]))

  Finale { verse, landing, apology } = finale.compose(walk.charge)
  recite(walk.cast, [taking_aim])
  if not walk.charge.is_empty() { show(["{"Z".repeat(walk.charge.size)}AP!"]) }
  recite(walk.cast, verse + ["    {landing}."])
  recite(walk.cast, [apology])
}

fn show_card(walk: Walk, score: Score) {
  claim io.printed()
    == if score.was_played() { indented(filled(walk.cast, score.card())) } else { [] }

  // Nobody who has scored goes without a card.
  claim if score.rounds.any(round => round.points > 0) { recite called }

  if score.was_played() { recite(walk.cast, score.card()) }
}

spec fn is_all_that_was_dodged(charge: [Thing]) -> Bool {
  Walk.step.calls.size == charge.size
    and every at, call in Walk.step.calls { call.result == charge[at] }
}

spec fn has_every_step(score: Score, charge: [Thing]) -> Bool {
  score.rounds.size == charge.size and every at, round in score.rounds { round.thing == charge[at] }
}

// A step only has points if a verdict gave it just those.
spec fn has_only_awards(score: Score) -> Bool {
  every at, round in score.rounds {
    round.points == 0
      or any Score.guess(then, _) returned verdict {
        then.rounds.size == at + 1 and verdict == :right(round.points)
      }
  }
}

// The points that a verdict gave are still with their step.
spec fn has_every_award(score: Score) -> Bool {
  every Score.guess(then, _) returned verdict {
    if verdict is :right(points) {
      step = then.rounds.size
      1 <= step <= score.rounds.size and score.rounds[step - 1].points == points and points > 0
    }
  }
}

// A step that has had a hint counts as hinted from then on, and never loses a letter.
spec fn has_every_hint(score: Score) -> Bool {
  every Score.hint(then) returned line {
    if line is not none {
      step = then.rounds.size
      1 <= step <= score.rounds.size
        and score.rounds[step - 1].letters_shown >= max(then.rounds[step - 1].letters_shown, 1)
    }
  }
}

fn play(seed: Int) {
  // The spark comes when the player reaches out, and only then. Nothing is dodged after it.
  claim before discharge(_) { last read_command returned :reach and not discharge called }
  claim after read_command(_) returned :reach { discharge called }
  claim before take_step(_, _) { last read_command returned :step and not discharge called }

  // Nor does the score change unless it's asked to, so help changes nothing.
  claim before Score.guess(_, _) { last read_command returned :guess(_) }
  claim before Score.hint(_) { last read_command returned :hint }

  // Every step that was asked for was shown, and no guess or hint made one. The spark lets out just
  // what those steps dodged.
  claim before discharge(walk) {
    walk.charge.size == read_command.calls.count(call => call.result == :step)
      and walk.charge.size == take_step.calls.size
  }

  claim before discharge(walk) { is_all_that_was_dodged(walk.charge) }

  // The card has the words on it, so it waits for the finale. It agrees with the replies.
  claim before show_card(walk, score) {
    discharge(walk) called and has_every_step(score, walk.charge)
  }

  claim before show_card(_, score) { has_every_award(score) and has_only_awards(score) }
  claim after read_command(_) returned :reach { show_card called }

  // Once a step has scored, no other guess at it counts.
  claim before Score.guess(score, _) {
    every Score.guess(then, _) returned verdict {
      if verdict is :right(_) and then.rounds.size == score.rounds.size {
        not score.has_open_word()
      }
    }
  }

  // Whatever is typed in between, a later hint or guess at a step goes by the hints before it.
  claim before Score.hint(score) { has_every_hint(score) }
  claim before Score.guess(score, _) { has_every_hint(score) }

  var input = io.stdin()
  Console.print("THE RHYME BUILDS UP\n")
  var walk = introduce(edit input, seed) else return
  var score = Score()
  Console.print("")
  show(scene.picture(walk.cast, 0))
  Console.print(controls)
  loop {
    invariant is_all_that_was_dodged(walk.charge)

    // The score keeps up with the walk, and with all that the player has been told.
    invariant has_every_step(score, walk.charge)
    invariant has_every_award(score)
    invariant has_only_awards(score)
    invariant has_every_hint(score)

    match read_command(edit input) {
      :step => {
        take_step(edit walk, edit score)
        prove is_all_that_was_dodged(walk.charge)
      }
      :guess(word) => answer_guess(edit score, word)
      :hint => give_hint(edit score)
      :help => give_help(score)
      :reach => break
      :quit => return
    }
  }

  discharge(walk)
  show_card(walk, score)
}

// There's no other way to let the words out.
claim never uses finale.compose except [discharge]
claim never uses Score.card except [show_card]

fn main() -> u8 {
  // No walk is too short or too long, and no name too strange.
  claim never panics

  options = cli.read<Options>("rhyme") catch e { return cli.report(e) }
  play(options.seed else Random.below(Int.max_value())) catch e {
    return io.report(1, "rhyme: {e}")
  }

  0
}
