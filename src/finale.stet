// The discharge: one sentence, in which every withheld word hits the next.
part mishaps

import ./things { Thing }

const spark_attack = "and the spark shot off sideways and went for"

// The word comes out in capitals, at the end of the line, where it should have been all along.
fn blow(attack: Str, struck: Thing) -> Text { "{attack} the {struck.name.upper_ascii()}," }

// How the line begins that comes after these things have been hit.
fn next_attack(hit_so_far: [Thing]) -> Text {
  if hit_so_far.last() is some(last) { mishap(last).attack } else { spark_attack }
}

fn chain_reaction(charge: [Thing]) -> List<Text> {
  var lines = List<Text>()
  for at, thing in charge {
    lines.push(blow(next_attack(charge[..at]), thing))
    lines.push(mishap(thing).reaction)
  }

  lines
}

// Rhyming couplets, whose last line runs on into `landing`.
pub fn verse(charge: [Thing]) -> List<Text> {
  var lines: List<Text> = [
    "Then he put out a finger, as if for a lark,",
    "and there hopped from that innocent nose a small spark,",
  ]
  lines.append(chain_reaction(charge))
  lines.push("{next_attack(charge)} the tray,")
  lines.push("and the tea left its cups and went all the one way:")
  lines
}

pub const landing = "over RELATIVE."
pub const apology = `"Sorry," said WEARER. "It's the socks."`
