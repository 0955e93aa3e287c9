fn charge_after(steps: Int, seed: Int) -> List<Thing> {
  var walk = Walk(seed)
  for _ in 0..steps { _ = walk.step() }
  walk.charge
}

test "a lap of the room dodges everything once" (seed: Int) {
  charge = charge_after(Thing.all.size, seed)
  expect Thing.all.all(thing => charge.has(thing))
}

test "a walk goes on for lap after lap, and never dodges a thing twice running" (seed: Int) {
  charge = charge_after(100, seed)
  expect charge.size == 100
  for at in 1..100 { expect charge[at] != charge[at - 1] }
}

test "the seed chooses the route" {
  expect charge_after(8, 1) == charge_after(8, 1)
  expect charge_after(8, 1) != charge_after(8, 2)
}
