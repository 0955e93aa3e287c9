// The picture under each couplet: the wearer's hair, face and socks, and what the relative is
// doing.

import ./cast { Cast }

const crackle = " *"

// The face and the lowest row of hair are seven columns wide, so that their captions line up.
data Head { hair: List<Text>, face: Text }

table head(charge: Size) -> Head {
  0       => Head { hair: [`  ___  `], face: ` (-_-) ` }
  1..=2   => Head { hair: [`  _,_  `], face: ` (._.) ` }
  3..=4   => Head { hair: [`  ,,,  `], face: ` (._.) ` }
  5..=6   => Head { hair: [`  ,|,  `], face: ` (o_o) ` }
  7..=8   => Head { hair: [`  |||  `], face: ` (o_o) ` }
  9..=12  => Head { hair: [` \ | /`, ` \\|// `], face: ` (O_O) ` }
  13..=16 => Head { hair: [`\ \|/ /`, `\\\|///`], face: ` (O~O) ` }
  else    => Head { hair: [`\  |  /`, `\ \|/ /`, `\\\|///`], face: `=(@o@)=` }
}

// One for each charge, from none. After the last, the hair has no further to go.
const hair_reports: List<Text> = [
  "WEARER stands at the edge of the carpet, in new wool socks.",
  "One of WEARER's hairs takes an interest.",
  "It wakes the hair next to it.",
  "WEARER's fringe begins to lift.",
  "WEARER's parting has parted.",
  "A tuft stands up, as if to make a speech.",
  "The rest of the hair rises to applaud.",
  "WEARER's eyebrows are thinking of joining in.",
  "WEARER is two inches taller, all of it hair.",
  "WEARER could be mistaken for a dandelion.",
  "Each hair is now as far as it can get from the others.",
  "WEARER's hair has started to hum.",
  "WEARER's hair is picking up the shipping forecast.",
  "A passing balloon has attached itself.",
  "WEARER's hair is dusting the ceiling.",
  "Every compass in the street points at WEARER.",
  "WEARER's hair has a faint blue halo.",
  "WEARER's hair has been noticed upstairs.",
  "WEARER's hair has weather of its own.",
  "Moths are arriving from other counties.",
  "Aircraft are being sent round WEARER's hair.",
  "The electricity board would like to make an offer.",
  "The northern lights have come south for a look.",
  "Physicists have asked WEARER to stand still.",
  "WEARER's hair can be seen from space.",
]

const pastimes: List<Text> = [
  "RELATIVE suspects nothing.",
  "RELATIVE turns a page.",
  "RELATIVE considers seven across.",
  "RELATIVE selects a biscuit.",
  "RELATIVE hums something from an operetta.",
  "RELATIVE thinks it may be going to thunder.",
  "RELATIVE remarks on how peaceful it is.",
  "RELATIVE wonders if somebody is frying something.",
  "RELATIVE picks up a pair of steel knitting needles.",
  "RELATIVE pours a very full cup of tea.",
  "RELATIVE blames the radio.",
  "RELATIVE puts both feet in a nice bowl of water.",
  "RELATIVE pencils in \"unforeseen\" for nine down.",
  "RELATIVE has never liked surprises.",
  "RELATIVE smooths out some tinfoil to use again.",
  "RELATIVE is glad that the light has improved.",
  "RELATIVE dozes off, nose foremost.",
]

spec fn crackles_in(row: Str) -> Int { row.bytes.count(byte => byte == '*') }

// This is given the size of the charge and not its words, so it can't give one away.
pub fn picture(cast: Cast, charge: Size) -> List<Text> {
  // It begins with the hair for this charge, and ends with the socks and a crackle for each word.
  claim result.size == head(charge).hair.size + 2
  claim every at, row in head(charge).hair { result[at].starts_with("  {row}") }
  claim crackles_in(result[result.size - 1]) == charge

  hair_report = cast.fill(hair_reports[min(charge, hair_reports.size - 1)])
  pastime = cast.fill(pastimes[charge % pastimes.size])

  Head { hair, face } = head(charge)
  var rows = hair.map(row => "  {row}")
  rows[rows.size - 1] += "   {hair_report}"
  rows + ["  {face}   {pastime}", socks(charge)]
}

fn socks(charge: Size) -> Text {
  claim crackles_in(result) == charge

  proof crackles_add_up(charge)
  "  (_| |_)" + crackle.repeat(charge)
}

proof fn crackles_add_up(charge: Size) {
  claim crackles_in(crackle.repeat(charge)) == charge

  if charge > 0 {
    crackles_add_up(charge - 1)
    prove crackle.repeat(charge) == crackle.repeat(charge - 1) + crackle
  }
}
