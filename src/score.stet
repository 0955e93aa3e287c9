// The guessing game. It's kept apart from the walk, so that nothing in it can change the verse.
import ./couplets
import ./things { Thing }

const max_tries = 3
const max_points = 3

type Points = Int where 0 <= it <= max_points
type Tries = Int where 0 <= it <= max_tries

// How the player has fared with one step's word.
pub data Round {
  thing: Thing,
  tries_left: Tries = max_tries,
  letters_shown: Size = 0,  // by hints, from the left
  points: Points = 0,
}

// There's a round for each step, oldest first. Only the last can be open.
pub type Score { pub readonly rounds: List<Round> }
  claim every round in @rounds { round.letters_shown < round.thing.name.size }

pub fn Score.new() -> Score { Score { rounds: [] } }

pub fn Score.open(edit self, thing: Thing) {
  // The word starts afresh, even if it has come before.
  claim @rounds == old @rounds + [Round { thing, tries_left: 3, letters_shown: 0, points: 0 }]
  claim @has_open_word()

  @rounds.push(Round { thing })
}

pub fn Score.has_open_word(self) -> Bool {
  @rounds.last() is some(round) and round.points == 0 and round.tries_left > 0
}

// What a right guess would earn now. Each wrong one has cost a point, and any hint all but one.
fn Round.worth(self) -> Points {
  // There are points enough to last the tries. A word that was got for none would stay open.
  claim if @tries_left > 0 { result > 0 }

  wrong_guesses = max_tries - @tries_left
  if @letters_shown > 0 { 1 } else { max_points - wrong_guesses }
}

pub type Verdict = right(points: Points) | wrong(tries_left: Tries)

spec fn only_last_differs(before: [Round], after: [Round]) -> Bool {
  after.size == before.size and every at, round in before {
    after[at].thing == round.thing and (at == before.size - 1 or after[at] == round)
  }
}

// Takes a bare word. Returns none if no word is open.
pub fn Score.guess(edit self, word: Str) -> Verdict? {
  claim only_last_differs(old @rounds, @rounds)
  claim if result is none { @rounds == old @rounds }
  claim (result is not none) == (old self).has_open_word()
  claim every at, round in @rounds { round.letters_shown == (old @rounds)[at].letters_shown }

  // A word that has been got, or has no tries left, can't score. Otherwise the exact word earns
  // just what the verdict says, and any other costs a try. With no hint, that's 3, 2 or 1 points,
  // on the tries that begin with 3, 2 or 1 left.
  claim if (old @rounds).last() is some(was) and @rounds.last() is some(now) {
    if was.points > 0 or was.tries_left == 0 {
      result is none
    } else if word == was.thing.name {
      result == :right(now.points)
        and now.points == (if was.letters_shown > 0 { 1 } else { was.tries_left })
    } else {
      result == :wrong(now.tries_left) and now == Round { ..was, tries_left: was.tries_left - 1 }
    }
  }

  if not @has_open_word() { return none }
  edit round = @rounds[@rounds.size - 1]
  if word == round.thing.name {
    round.points = round.worth()
    :right(round.points)
  } else {
    round.tries_left -= 1
    :wrong(round.tries_left)
  }
}

// A verdict holds neither the word nor the guess, so its reply can't give one away.
pub fn Verdict.reply(self) -> Text {
  claim if self is :right(points) {
    result.starts_with("Yes! But don't say it. {points} point")
  } else {
    result.starts_with("Not that.")
  }

  match self {
    :right(points) => "Yes! But don't say it. {points.with_noun("point")}."
    :wrong(0) => "Not that. It will come out in the end."
    :wrong(1) => "Not that. One try left."
    :wrong(_) => "Not that. Two tries left."
  }
}

// The line has a place for each letter of the word, with so many filled in from the left.
spec fn shows(line: [u8], word: [u8], shown: Int) -> Bool {
  start = "It goes:".bytes
  line.size == start.size + 2 * word.size
    and line[..start.size] == start
    and every at in 0..word.size {
      line[start.size + 2 * at] == ' '
        and line[start.size + 2 * at + 1] == (if at < shown { word[at] } else { '_' })
    }
}

// Returns the line to show, or none if no word is open.
pub fn Score.hint(edit self) -> Text? {
  claim only_last_differs(old @rounds, @rounds)
  claim if (old self).has_open_word() {
    result is not none
  } else {
    result is none and @rounds == old @rounds
  }

  // The exact rule: it uses no try, earns nothing, and shows one more letter unless only one is
  // left.
  claim if result is some(line) and (old @rounds).last() is some(was) {
    shown = min(was.letters_shown + 1, was.thing.name.size - 1)
    @rounds.last() == Round { ..was, letters_shown: shown } and shows(line, was.thing.name, shown)
  }

  // The next two claims overlap with that one on purpose. Each guards against a harm in its own
  // words, so a slip that's made in both the rule and the code would still be caught.

  // No hint leaves the player with no letters, or with fewer than before.
  claim if result is not none and (old @rounds).last() is some(was) {
    @rounds.last() is some(now) and now.letters_shown >= max(was.letters_shown, 1)
  }

  // No hint gives the word away.
  claim if result is some(line) { line.bytes.last() == '_' }

  if not @has_open_word() { return none }
  edit round = @rounds[@rounds.size - 1]

  // The last letter stays blank, since no word may be shown before the spark.
  if round.letters_shown < round.thing.name.size - 1 { round.letters_shown += 1 }
  round.hint_line()
}

fn Round.hint_line(self) -> Text {
  claim shows(result, @thing.name, @letters_shown)

  var line = "It goes:"
  for at, letter in @thing.name.bytes {
    line.push(' ')
    line.push(if at < @letters_shown { letter } else { '_' })
  }

  line
}

fn Round.was_tried(self) -> Bool { @points > 0 or @tries_left < max_tries or @letters_shown > 0 }

// Whether any guess or hint has counted.
pub fn Score.was_played(self) -> Bool { @rounds.any(round => round.was_tried()) }

fn Round.outcome(self) -> Text {
  if @points > 0 { return @points.with_noun("point") }
  if @was_tried() { "missed" } else { "not tried" }
}

// Steps count from 1.
fn Round.row(self, step: Size) -> Text {
  spec heading = "{step}. {@thing.name.upper_ascii()}, "
  claim if @points > 0 {
    result.starts_with(heading + "{@points} point")
  } else {
    result.starts_with(heading + "missed: ") or result.starts_with(heading + "not tried: ")
  }

  "{step}. {@thing.name.upper_ascii()}, {@outcome()}: {couplets.dodging(@thing, step).evasion}"
}

// Like the verse, these lines have yet to be filled in with the wearer's name and pronouns.
pub fn Score.card(self) -> List<Text> {
  // There's a row for each step, in order, and the total is the sum of their points.
  claim result.size == @rounds.size + 1
  claim every at, round in @rounds { result[at] == round.row(at + 1) }
  claim result[@rounds.size]
    == "WEARER scores {@rounds.sum(round => round.points)} out of {3 * @rounds.size}."

  var lines = List<Text>()
  for at, round in @rounds { lines.push(round.row(at + 1)) }
  total = @rounds.sum(round => round.points)
  lines + ["WEARER scores {total} out of {max_points * @rounds.size}."]
}
