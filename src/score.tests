fn opened(things: [Thing]) -> Score {
  var score = Score()
  for thing in things { score.open(thing) }
  score
}

// The replies to these guesses, when the lamp has been dodged after the cat.
fn replies(guesses: Str) -> List<Text> {
  var score = opened([:cat, :lamp])
  guesses.words().filter_map(word => score.guess(word)?.reply())
}

const two_left = "Not that. Two tries left."
const one_left = "Not that. One try left."

test replies {
  "lamp"                => ["Yes! But don't say it. 3 points."]
  "lamp lamp dog"       => ["Yes! But don't say it. 3 points."]
  "cat lamp"            => [two_left, "Yes! But don't say it. 2 points."]
  "lamps lamps lamp"    => [two_left, one_left, "Yes! But don't say it. 1 point."]
  "lam clamp damp lamp" => [two_left, one_left, "Not that. It will come out in the end."]
}

test "a guess before the first step counts for nothing" {
  var score = Score()
  expect score.guess("cat") is none and score == Score()
}

test "a word starts afresh when it comes round again" {
  var score = opened([:cat])
  for word in each("cat", "dog", "dog dog dog").words() { _ = score.guess(word) }
  score.open(:lamp)
  score.open(:cat)
  expect score.guess("cat") == :right(3)
}
