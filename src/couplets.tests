import ./cast { Cast }
import ./grammar { misfits, rivals_for_they }
import ./pronouns { Pronoun }
import ./prosody { iambic, last_word, rhymes, stumble, words_of }
import ./spoilers { things_in }

test "a couplet heads for its rhyme, and swerves after three dots" {
  expect dodging(:cat, 1).lines()
    == ["He slid one foot beyond the mat,", "and very nearly brushed the... household mammal."]
}

fn any_cast() -> Cast {
  Cast { wearer: "Sam", pronoun: each(Pronoun.all), relative: "Gran" }
}

test "no couplet gives away its own word or any other" {
  charge = each(1..=full_charge)
  cast = any_cast()
  lines = Thing.all.flat_map(thing => dodging(thing, charge).lines())
  expect things_in(cast.fill(lines.join("\n"))) == []
}

test "every couplet scans, up to and including the word that it doesn't say" {
  charge = each(1..=full_charge)
  cast = any_cast()
  expected_beats = if charge <= 4 { 4 } else if charge <= 8 { 3 } else { 2 }
  stumbles = Thing.all.flat_map(thing => {
    couplet = dodging(thing, charge)
    lines: List<Text> = [couplet.setup, "{couplet.run_up} {thing.name}"]
    lines.filter_map(line => stumble(cast.fill(line), iambic(expected_beats)))
  })

  expect stumbles.join("\n") == ""
}

test "a setup rhymes with its own word, and with nothing else in the room" {
  charge = each(1..=full_charge)
  cast = any_cast()
  for thing in Thing.all {
    cue = last_word(cast.fill(dodging(thing, charge).setup))
    expect Thing.all.filter(other => rhymes(cue, other.name)) == [thing]
  }
}

test "an evasion doesn't touch the rhyme" {
  charge = each(1..=full_charge)
  cast = any_cast()
  for thing in Thing.all {
    evasion = cast.fill(dodging(thing, charge).evasion)
    expect words_of(evasion).filter(word => rhymes(word, thing.name)) == []
  }
}

test "the evasions get more desperate" {
  expect dodging(:cat, 5).evasion == "er, the mewing department."
  expect dodging(:cat, 12).evasion == "SMALL FURIOUS TIGER!"
  expect dodging(:cat, 14).evasion == "NO! SMALL FURIOUS TIGER!"
  expect dodging(:cat, 28).evasion == "NO! HELP! MERCY! NOT YET! SMALL FURIOUS TIGER!"
}

fn is_yelp(cry: Str) -> Bool { yelps.has("{cry.trim()}!") }

// An evasion is polite (0), flustered (1) or shouted (2), and each yelp before it adds one more.
fn desperation(evasion: Str) -> Int {
  if evasion == evasion.upper_ascii() { return 2 + evasion.split('!').list().count(is_yelp) }
  if words_of(evasion).any(word => word is "er" | "um") { 1 } else { 0 }
}

test "every evasion is as desperate as its place in the walk" {
  charge = each(1..=full_charge)
  expected = min((charge - 1) / 4, 6)
  expect Thing.all.filter(thing => desperation(dodging(thing, charge).evasion) != expected) == []
}

test "every couplet swerves into words of its own, and finishes its sentence" {
  charge = each(1..=full_charge)
  var swerves = Set<Text>()
  for thing in Thing.all {
    couplet = dodging(thing, charge)
    expect couplet.lines() == [couplet.setup, couplet.run_up + "... " + couplet.evasion]
    expect couplet.evasion.ends_with(".") or couplet.evasion.ends_with("!")

    cries = couplet.evasion.split('!').filter(cry => not is_yelp(cry))
    swerve = words_of(cries.join(" ")).filter(word => word is not "er" | "um" | "the").join(" ")
    expect swerve.bytes.any(letter => letter.is_letter())
    expect not swerves.has(swerve)
    swerves.add(swerve)
  }
}

test "every couplet suits any pronoun" {
  charge = each(1..=full_charge)
  expect Thing.all.flat_map(thing => misfits(dodging(thing, charge).lines().join(" "))) == []
}

// These have a plural before "they", and the owner has kept them as they are.
const kept_with_plurals: List<Text> = [
  "A bowl of bubbles gave a swish.",
  "A bow, four strings, a narrow middle:",
  "A whiff of Stilton reached his knees.",
  "A bulb! His palms grew damp.",
  "Four legs. A trailing cable.",
  "A snare! His hands went numb.",
]

test "no other couplet has a plural that could be taken for they" {
  var muddled = Set<Text>()
  for charge in 1..=full_charge {
    for thing in Thing.all {
      couplet = dodging(thing, charge)
      if not rivals_for_they(couplet.lines().join(" ")).is_empty() { muddled.add(couplet.setup) }
    }
  }

  expect muddled.filter(setup => not kept_with_plurals.has(setup)).keys() == []
  expect kept_with_plurals.all(setup => muddled.has(setup))
}
