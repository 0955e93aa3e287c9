// A walk across the carpet, and the charge that it has built up.
import random
import ./things { Thing }

pub type Walk {
  // The things to dodge, in order. After the last, the walk goes round again.
  route: List<Thing>,
  // The words that have been withheld, oldest first.
  pub readonly charge: List<Thing> = [],
} where route.size >= 2

pub fn Walk.new(seed: Int) -> Walk {
  var route = copy Thing.all[..], rng = random.new(seed)
  rng.shuffle(edit route)
  Walk { route }
}

// Returns the thing that this step dodges.
pub fn Walk.step(edit self) -> Thing {
  // A step stores the word that it dodged, after all the others, and loses none.
  claim @charge == old @charge + [result]

  thing = @route[@charge.size % @route.size]
  @charge.push(thing)
  thing
}
