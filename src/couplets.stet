// The couplets of the walk, each of which heads for a rhyme and swerves.
part four_beats, three_beats

import ./things { Thing }

// `run_up` is the second line as far as the rhyme, and `evasion` is what's said in its place.
pub data Couplet { setup: Text, run_up: Text, evasion: Text }

fn Couplet.new(setup: Str, run_up: Str, evasion: Str) -> Couplet {
  Couplet { setup, run_up, evasion }
}

// How many beats a line has at the step that brings the charge to this size.
table beats(charge: Size) -> Int {
  0..=4 => 4
  else  => 3
}

// `charge` counts the words withheld so far, including this one.
pub fn dodging(thing: Thing, charge: Size) -> Couplet {
  if beats(charge) == 4 { four_beats(thing) } else { three_beats(thing) }
}

pub fn Couplet.lines(self) -> List<Text> { [@setup, "{@run_up}... {@evasion}"] }
