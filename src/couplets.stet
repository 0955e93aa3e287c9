// The couplets of the walk, each of which heads for a rhyme and swerves.
part four_beats

import ./things { Thing }

// `run_up` is the second line as far as the rhyme, and `evasion` is what's said in its place.
pub data Couplet { setup: Text, run_up: Text, evasion: Text }

fn Couplet.new(setup: Str, run_up: Str, evasion: Str) -> Couplet {
  Couplet { setup, run_up, evasion }
}

pub fn dodging(thing: Thing) -> Couplet { four_beats(thing) }

pub fn Couplet.lines(self) -> List<Text> { [@setup, "{@run_up}... {@evasion}"] }
