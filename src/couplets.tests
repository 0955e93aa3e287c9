import ./prosody { iambic, last_word, rhymes, stumble, words_of }

// Every couplet that a walk of any length can print is printed by this charge.
const full_charge = 40

test "the spec's own couplet" {
  expect dodging(:cat, 1).lines()
    == ["He slid one foot beyond the mat,", "and very nearly brushed the... household mammal."]
}

test "no couplet gives away its own word or any other" {
  charge = each(1..=full_charge)
  verse = Thing.all.flat_map(thing => dodging(thing, charge).lines()).join("\n").lower_ascii()
  expect Thing.all.filter(thing => verse.contains(thing.name)) == []
}

test "every couplet scans, up to and including the word that it doesn't say" {
  charge = each(1..=full_charge)
  expected_beats = if charge <= 4 { 4 } else if charge <= 8 { 3 } else { 2 }
  stumbles = Thing.all.flat_map(thing => {
    couplet = dodging(thing, charge)
    lines: List<Text> = [couplet.setup, "{couplet.run_up} {thing.name}"]
    lines.filter_map(line => stumble(line, iambic(expected_beats)))
  })

  expect stumbles.join("\n") == ""
}

test "a setup rhymes with its own word, and with nothing else in the room" {
  charge = each(1..=full_charge)
  for thing in Thing.all {
    cue = last_word(dodging(thing, charge).setup)
    expect Thing.all.filter(other => rhymes(cue, other.name)) == [thing]
  }
}

test "an evasion doesn't touch the rhyme" {
  charge = each(1..=full_charge)
  for thing in Thing.all {
    expect words_of(dodging(thing, charge).evasion).filter(word => rhymes(word, thing.name)) == []
  }
}

test "the evasions get more desperate" {
  expect dodging(:cat, 5).evasion == "er, the mewing department."
  expect dodging(:cat, 12).evasion == "SMALL FURIOUS TIGER!"
  expect dodging(:cat, 14).evasion == "NO! SMALL FURIOUS TIGER!"
  expect dodging(:cat, 28).evasion == "NO! HELP! MERCY! NOT YET! SMALL FURIOUS TIGER!"
}
