import ./spoilers { things_in }

fn opened(things: [Thing]) -> Score {
  var score = Score()
  for thing in things { score.open(thing) }
  score
}

// The replies to these guesses, when the lamp has been dodged after the cat.
fn replies(guesses: Str) -> List<Text> {
  var score = opened([:cat, :lamp])
  guesses.words().filter_map(word => score.guess(word)?.reply())
}

const two_left = "Not that. Two tries left."
const one_left = "Not that. One try left."

test replies {
  "lamp"                => ["Yes! But don't say it. 3 points."]
  "lamp lamp dog"       => ["Yes! But don't say it. 3 points."]
  "cat lamp"            => [two_left, "Yes! But don't say it. 2 points."]
  "lamps lamps lamp"    => [two_left, one_left, "Yes! But don't say it. 1 point."]
  "lam clamp damp lamp" => [two_left, one_left, "Not that. It will come out in the end."]
}

test "a guess or a hint before the first step counts for nothing" {
  var score = Score()
  expect score.guess("cat") is none and score.hint() is none and score == Score()
}

test "a word starts afresh when it comes round again" {
  var score = opened([:cat])
  if each(false, true) { _ = score.hint() }
  for word in each("cat", "dog", "dog dog dog").words() { _ = score.guess(word) }
  score.open(:lamp)
  score.open(:cat)
  expect score.guess("cat") == :right(3)
}

test "a hint uses no try, and leaves the word worth 1 point on any of them" {
  var score = opened([:cat, :lamp])
  expect score.hint() == "It goes: l _ _ _"
  for mistakes in 0..each(0, 1, 2) {
    expect score.guess("cat") == :wrong(2 - mistakes)
    expect score.hint() == ["It goes: l a _ _", "It goes: l a m _"][mistakes]
  }

  expect score.guess("lamp") == :right(1)
}

// The lines that so many hints in a row give.
fn hints(thing: Thing, count: Size) -> List<Text> {
  var score = opened([thing])
  List.filled_by(count, _ => score.hint() else panic("the word closed"))
}

test "each further hint fills in one more letter" {
  expect hints(:custard, 3)
    == ["It goes: c _ _ _ _ _ _", "It goes: c u _ _ _ _ _", "It goes: c u s _ _ _ _"]
}

test "the last letter stays blank" {
  expect hints(:cat, 4) == ["It goes: c _ _", "It goes: c a _", "It goes: c a _", "It goes: c a _"]
}

test "no run of hints spells out any of the words" {
  thing = each(Thing.all)
  expect things_in(hints(thing, thing.name.size + 2).join("\n").replace(" ", "")) == []
}

test "any number of hints leaves three tries, and the word worth 1 point" {
  thing = each(Thing.all)
  var score = opened([thing])
  for _ in 0..each(1, 2, thing.name.size, 300) { _ = score.hint() }
  expect score.guess("rhubarb") == :wrong(2) and score.guess("rhubarb") == :wrong(1)
  expect score.guess(thing.name) == :right(1)
}

test "a word that has closed gets no hint, and keeps its points" {
  var score = opened([:lamp])
  for word in each("lamp", "dog dog dog").words() { _ = score.guess(word) }
  closed = score
  expect score.hint() is none and score == closed
}

test "no reply or hint has any of the words in it" {
  thing = each(Thing.all)
  var score = opened([thing]), lines = List<Text?>()
  if each(false, true) { lines.push(score.hint()) }
  for _ in 0..each(0..=3) { lines.push(score.guess("{thing.name}s")?.reply()) }
  lines.push(score.guess(thing.name)?.reply())
  expect things_in(lines.filter_map(line => line).join("\n")) == []
}

test "the card says how each step went, and gives the total" {
  var score = opened([:cheese])
  _ = score.guess("cheese")
  score.open(:chair)
  for word in ["cheese", "stool", "chair"] { _ = score.guess(word) }
  score.open(:door)
  _ = score.hint()
  score.open(:clock)
  expect score.card() == [
    "1. CHEESE, 3 points: elderly milk.",
    "2. CHAIR, 1 point: apparatus for sitting.",
    "3. DOOR, missed: optional part of the wall.",
    "4. CLOCK, not tried: cupboard where the time is kept.",
    "WEARER scores 4 out of 12.",
  ]
}
