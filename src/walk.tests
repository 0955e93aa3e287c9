fn charge_after(steps: Int, seed: Int, relative: Str = "") -> List<Thing> {
  var walk = Walk.start(Cast("", relative), seed) else panic("the names leave nothing to dodge")
  for _ in 0..steps { _ = walk.step() }
  walk.charge
}

test "a lap of the room dodges everything once" (seed: Int) {
  charge = charge_after(Thing.all.size, seed)
  expect Thing.all.all(thing => charge.has(thing))
}

test "a walk goes on for lap after lap, and never dodges a thing twice running" (seed: Int) {
  charge = charge_after(100, seed)
  expect charge.size == 100
  for at in 1..100 { expect charge[at] != charge[at - 1] }
}

test "the seed chooses the route" {
  expect charge_after(8, 1) == charge_after(8, 1)
  expect charge_after(8, 1) != charge_after(8, 2)
}

test "a seed takes the same route for Isabella, who only has to miss the bell" {
  expect charge_after(6, 3, relative: "Isabella") == charge_after(6, 3, relative: "Ada")
}

test "names only take their own words out of a seed's route" (seed: Int, named: List<Thing>) {
  spoiled = named.first_items(Thing.all.size - 2)
  expected = charge_after(Thing.all.size, seed).filter(thing => not spoiled.has(thing))
  relative = spoiled.map(thing => thing.name).join(" ")
  expect charge_after(expected.size, seed, relative) == expected
}

test "a word that's in a name is left out, and the rest are not" (seed: Int) {
  charge = charge_after(100, seed, relative: "Catherine the vicar")
  expect Thing.all.filter(thing => not charge.has(thing)) == [:cat, :vicar]
}

test "a walk needs two words that aren't in the names" {
  words = Thing.all.map(thing => thing.name)
  expect Walk.start(Cast(words[2..].join(" "), ""), 1) is not none
  expect Walk.start(Cast(words[1..].join(" "), ""), 1) is none
}
