// A walk across the carpet, and the charge that it has built up.
import random
import ./cast { Cast }
import ./things { Thing }

pub type Walk {
  pub readonly cast: Cast,
  // The things to dodge, in order. After the last, the walk goes round again.
  route: List<Thing>,
  // The words that have been withheld, oldest first.
  pub readonly charge: List<Thing> = [],
} where route.size >= 2
  // The names are printed all through a walk, so it never withholds a word that's in one.
  claim every thing in @route { not @cast.gives_away(thing) }
  claim every thing in @charge { not @cast.gives_away(thing) }

  // The route has each of the other words once, and the charge follows it.
  claim every thing: Thing { @cast.gives_away(thing) or @route.has(thing) }
  claim @route.all_distinct(thing => thing)
  claim every at, thing in @charge { thing == @route[at % @route.size] }

// Returns none if the names leave fewer than two words, since a thing can't hit itself.
pub fn Walk.start(cast: Cast, seed: Int) -> Walk? {
  claim (result is none) == (Thing.all.count(thing => not cast.gives_away(thing)) < 2)
  claim if result is some(walk) { walk.charge.is_empty() and walk.cast == cast }

  // The whole room is shuffled, so that a seed gives the same order whoever is named.
  var room: List<Thing> = Thing.all, rng = random.new(seed)
  rng.shuffle(edit room)
  route = room.filter(thing => not cast.gives_away(thing))
  if route.size < 2 { return none }
  prove every thing: Thing { room.has(thing) }
  proof filter_is(room, thing => not cast.gives_away(thing))
  prove every thing: Thing { cast.gives_away(thing) or route.has(thing) }
  proof permutation_distinct(room, Thing.all, thing => thing)
  proof filter_keeps_distinct(room, thing => not cast.gives_away(thing))
  Walk { cast, route }
}

// Returns the thing that this step dodges.
pub fn Walk.step(edit self) -> Thing {
  // A step stores the word that it dodged, after all the others, and loses none.
  claim @charge == old @charge + [result]
  claim @cast == old @cast

  // Nothing has to hit itself, and no word comes twice until every one has come once.
  claim (old @charge).last() != result
  claim if (old @charge).has(result) {
    every thing: Thing { @cast.gives_away(thing) or (old @charge).has(thing) }
  }

  thing = @route[@charge.size % @route.size]
  prove if @charge.size < @route.size { not @charge.has(thing) }
  prove if @charge.size >= @route.size {
    every at, each in @route { @charge[at] == each }
  }

  @charge.push(thing)
  thing
}

proof fn filter_keeps_distinct(things: [Thing], keep: fn(Thing) -> Bool) {
  require things.all_distinct(thing => thing)
  claim things.filter(keep).all_distinct(thing => thing)

  if things.last() is some(last) {
    earlier = things[..things.size - 1]
    filter_keeps_distinct(earlier, keep)
  }
}
