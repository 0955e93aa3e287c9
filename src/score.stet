// The guessing game. It's kept apart from the walk, so that nothing in it can change the verse.
import ./couplets
import ./things { Thing }

const max_tries = 3

type Points = Int where 0 <= it <= max_tries
type Tries = Int where 0 <= it <= max_tries

// How the player has fared with one step's word.
pub data Round {
  thing: Thing,
  tries_left: Tries = max_tries,
  is_hinted: Bool = false,
  points: Points = 0,
}

// There's a round for each step, oldest first. Only the last can be open.
pub type Score { pub readonly rounds: List<Round> }

pub fn Score.new() -> Score { Score { rounds: [] } }

pub fn Score.open(edit self, thing: Thing) { @rounds.push(Round { thing }) }

pub fn Score.has_open_word(self) -> Bool {
  @rounds.last() is some(round) and round.points == 0 and round.tries_left > 0
}

pub type Verdict = right(points: Points) | wrong(tries_left: Tries)

// Takes a bare word. Returns none if no word is open.
pub fn Score.guess(edit self, word: Str) -> Verdict? {
  if not @has_open_word() { return none }
  edit round = @rounds[@rounds.size - 1]
  if word == round.thing.name {
    round.points = if round.is_hinted { 1 } else { round.tries_left }
    :right(round.points)
  } else {
    round.tries_left -= 1
    :wrong(round.tries_left)
  }
}

// A verdict holds neither the word nor the guess, so its reply can't give one away.
pub fn Verdict.reply(self) -> Text {
  match self {
    :right(points) => "Yes! But don't say it. {points.with_noun("point")}."
    :wrong(0) => "Not that. It will come out in the end."
    :wrong(1) => "Not that. One try left."
    :wrong(_) => "Not that. Two tries left."
  }
}

// Returns the line to show, or none if no word is open.
pub fn Score.hint(edit self) -> Text? {
  if not @has_open_word() { return none }
  edit round = @rounds[@rounds.size - 1]
  round.is_hinted = true
  word = round.thing.name
  "It goes: {word.first_bytes(1)}" + " _".repeat(word.size - 1)
}

fn Round.was_tried(self) -> Bool { @points > 0 or @tries_left < max_tries or @is_hinted }

// Whether any guess or hint has counted.
pub fn Score.was_played(self) -> Bool { @rounds.any(round => round.was_tried()) }

fn Round.outcome(self) -> Text {
  if @points > 0 { return @points.with_noun("point") }
  if @was_tried() { "missed" } else { "not tried" }
}

// Steps count from 1.
fn Round.row(self, step: Size) -> Text {
  "{step}. {@thing.name.upper_ascii()}, {@outcome()}: {couplets.dodging(@thing, step).evasion}"
}

// Like the verse, these lines have yet to be filled in with the wearer's name and pronouns.
pub fn Score.card(self) -> List<Text> {
  var lines = List<Text>()
  for at, round in @rounds { lines.push(round.row(at + 1)) }
  total = @rounds.sum(round => round.points)
  lines + ["WEARER scores {total} out of {max_tries * @rounds.size}."]
}
