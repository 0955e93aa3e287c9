// The discharge: one sentence, in which every withheld word hits the next.
part disasters, mishaps

import ./things { Thing }

const spark_attack = "and the spark shot off sideways and went for"

// The word comes out in capitals, at the end of the line, where it should have been all along.
fn blow(attack: Str, struck: Thing) -> Text {
  claim result.starts_with(attack)

  "{attack} the {struck.name.upper_ascii()},"
}

// How the line begins that comes after these things have been hit.
fn next_attack(hit_so_far: [Thing]) -> Text {
  if hit_so_far.last() is some(last) { mishap(last).attack } else { spark_attack }
}

fn chain_reaction(charge: [Thing]) -> List<Text> {
  claim result.size == 2 * charge.size
  claim every at, thing in charge { result[2 * at] == blow(next_attack(charge[..at]), thing) }
  claim every at, thing in charge { result[2 * at + 1] == mishap(thing).reaction }

  var lines = List<Text>()
  for at, thing in charge {
    lines.push(blow(next_attack(charge[..at]), thing))
    lines.push(mishap(thing).reaction)
  }

  lines
}

// `verse` is rhyming couplets, whose last line runs on into `landing`.
pub data Finale { verse: List<Text>, landing: Text, apology: Text }

spec fn closing_lines(words: Int) -> Int {
  if words == 0 {
    0
  } else if words <= 4 {
    2
  } else if words <= 8 {
    4
  } else if words <= 16 {
    6
  } else {
    8
  }
}

pub fn compose(charge: [Thing]) -> Finale {
  claim result.verse.size == 2 + 2 * charge.size + closing_lines(charge.size)

  // After the opening couplet, each word has a couplet to itself, in the order collected. The spark
  // hits the first, and each of the others is hit by the one before.
  claim if charge.first() is some(first) { result.verse[2] == blow(spark_attack, first) }
  claim every at in 1..charge.size {
    result.verse[2 + 2 * at] == blow(mishap(charge[at - 1]).attack, charge[at])
  }

  // The line begins by saying what does the hitting.
  claim if not charge.is_empty() { result.verse[2].starts_with("and the spark") }
  claim every at in 1..charge.size {
    result.verse[2 + 2 * at].starts_with("and the {charge[at - 1].name}")
  }

  // The couplet's first line ends on the word itself, and its second is that word's own rhyme.
  claim every at, thing in charge {
    result.verse[2 + 2 * at].ends_with(" the {thing.name.upper_ascii()},")
      and result.verse[3 + 2 * at] == mishap(thing).reaction
  }

  // The last word hits something too.
  claim if charge.last() is some(last) {
    result.verse[2 + 2 * charge.size].starts_with(mishap(last).attack)
  }

  if charge.is_empty() {
    return Finale { verse: fizzle, landing: fizzle_landing, apology: fizzle_apology }
  }

  Disaster { opening, last_straw, aftermath, landing, apology } = disaster(charge.size)
  var verse = opening + chain_reaction(charge)
  verse.push("{next_attack(charge)} the {last_straw},")
  verse.append(aftermath)
  prove every thing: Thing { mishap(thing).attack.starts_with("and the {thing.name}") }
  Finale { verse, landing, apology }
}

// Whatever was dodged on the way, a longer walk has a longer finale.
pub proof fn longer_walk_is_worse(shorter: [Thing], longer: [Thing]) {
  require shorter.size < longer.size
  claim compose(shorter).verse.size < compose(longer).verse.size
}
