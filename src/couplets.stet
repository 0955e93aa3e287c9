// The couplets of the walk, each of which heads for a rhyme and swerves.
part four_beats, three_beats, two_beats

import ./things { Thing }

// `run_up` is the second line as far as the rhyme, and `evasion` is what's said in its place.
pub data Couplet { setup: Text, run_up: Text, evasion: Text }

fn Couplet.new(setup: Str, run_up: Str, evasion: Str) -> Couplet {
  proved require not setup.is_empty() and not run_up.is_empty() and not evasion.is_empty()

  Couplet { setup, run_up, evasion }
}

// `charge` counts the words withheld so far, including this one.
pub fn dodging(thing: Thing, charge: Size) -> Couplet {
  // There's always something to swerve into, besides the yelps.
  claim result.evasion.size > panic_at(charge).size

  var couplet = match charge {
    0..=4 => four_beats(thing)
    5..=8 => three_beats(thing)
    else => two_beats(thing)
  }

  couplet.evasion = panic_at(charge) + couplet.evasion
  couplet
}

const yelps: List<Text> = ["NO!", "ARGH!", "NOT YET!", "HELP!", "NNGH!", "WAIT!", "MERCY!"]

// Once the lines can get no tighter, it takes longer and longer to think of an evasion.
fn panic_at(charge: Size) -> Text {
  yelp_count = match charge {
    0..=12 => 0
    13..=16 => 1
    17..=20 => 2
    21..=24 => 3
    else => 4
  }

  var cries = ""
  for nth in 0..yelp_count { cries.add("{yelps[(charge + 3 * nth) % yelps.size]} ") }
  cries
}

pub fn Couplet.lines(self) -> List<Text> {
  // No part of the couplet is left out.
  claim result.size == 2 and result[0] == @setup
  claim result[1].starts_with(@run_up) and result[1].ends_with(@evasion)

  [@setup, "{@run_up}... {@evasion}"]
}

// Every couplet that a walk of any length can print is printed by this charge, so the tests, which
// read that far, have read them all.
const full_charge = 40

pub proof fn later_couplets_are_repeats(thing: Thing, charge: Size) {
  require charge > full_charge
  claim dodging(thing, charge) == dodging(thing, charge - yelps.size)
}
