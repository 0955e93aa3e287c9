// A walk across the carpet, and the charge that it has built up.
import random
import ./cast { Cast }
import ./things { Thing }

pub type Walk {
  pub readonly cast: Cast,
  // The things to dodge, in order. After the last, the walk goes round again.
  route: List<Thing>,
  // The words that have been withheld, oldest first.
  pub readonly charge: List<Thing> = [],
} where route.size >= 2
  // The names are printed all through a walk, so it never withholds a word that's in one.
  claim every thing in @route { not @cast.gives_away(thing) }
  claim every thing in @charge { not @cast.gives_away(thing) }

// Returns none if the names leave fewer than two words, since a thing can't hit itself.
pub fn Walk.start(cast: Cast, seed: Int) -> Walk? {
  claim (result is none) == (Thing.all.count(thing => not cast.gives_away(thing)) < 2)
  claim if result is some(walk) { walk.charge.is_empty() and walk.cast == cast }

  var route = Thing.all.filter(thing => not cast.gives_away(thing)), rng = random.new(seed)
  if route.size < 2 { return none }
  rng.shuffle(edit route)
  Walk { cast, route }
}

// Returns the thing that this step dodges.
pub fn Walk.step(edit self) -> Thing {
  // A step stores the word that it dodged, after all the others, and loses none.
  claim @charge == old @charge + [result]
  claim @cast == old @cast

  thing = @route[@charge.size % @route.size]
  @charge.push(thing)
  thing
}
