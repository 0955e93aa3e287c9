// The discharge: one sentence, in which every withheld word hits the next.
part disasters, mishaps

import ./things { Thing }

const spark_attack = "and the spark shot off sideways and went for"

// The word comes out in capitals, at the end of the line, where it should have been all along.
fn blow(attack: Str, struck: Thing) -> Text { "{attack} the {struck.name.upper_ascii()}," }

// How the line begins that comes after these things have been hit.
fn next_attack(hit_so_far: [Thing]) -> Text {
  if hit_so_far.last() is some(last) { mishap(last).attack } else { spark_attack }
}

fn chain_reaction(charge: [Thing]) -> List<Text> {
  var lines = List<Text>()
  for at, thing in charge {
    lines.push(blow(next_attack(charge[..at]), thing))
    lines.push(mishap(thing).reaction)
  }

  lines
}

// `verse` is rhyming couplets, whose last line runs on into `landing`.
pub data Finale { verse: List<Text>, landing: Text, apology: Text }

pub fn compose(charge: [Thing]) -> Finale {
  if charge.is_empty() {
    return Finale { verse: fizzle, landing: fizzle_landing, apology: fizzle_apology }
  }

  Disaster { opening, last_straw, aftermath, landing, apology } = disaster(charge.size)
  var verse = opening + chain_reaction(charge)
  verse.push("{next_attack(charge)} the {last_straw},")
  verse.append(aftermath)
  Finale { verse, landing, apology }
}
