import ./grammar { misfits }
import ./prosody { verse_faults, words_of }

test "the cat hits the lamp and the lamp hits the vicar" {
  expect chain_reaction([:cat, :lamp, :vicar]) == [
    "and the spark shot off sideways and went for the CAT,",
    "who inflated to twice its own volume and spat,",
    "and the cat, on all cylinders, flew at the LAMP,",
    "which lit up like a liner and blew its last amp,",
    "and the lamp toppled over and walloped the VICAR,",
    "who said something unholy and started to flicker,",
  ]
}

// No line depends on more than two neighbours, so this tries every line that there can be.
test "the finale scans and rhymes, whatever hits whatever" {
  first = each(Thing.all)
  for second in Thing.all {
    expect verse_faults(compose([first, second]).verse).join("\n") == ""
  }
}

test "each word is hit and then hits, in order, and no other comes out" (charge: List<Thing>) {
  named = words_of(compose(charge).verse.join(" ")).filter_map(word => Thing.from_name(word))
  expect named == charge.flat_map(thing => [thing, thing])
}

test "the finale never stops for breath" (charge: List<Thing>) {
  expect not compose(charge).verse.any(line => line.has('.') or line.has('!') or line.has('?'))
}

fn laps(steps: Int) -> List<Thing> { List.filled_by(steps, at => Thing.all[at % Thing.all.size]) }

test "a disaster of any size scans, rhymes and brings out just its own words" {
  charge = laps(each(0..=70))
  verse = compose(charge).verse
  expect verse_faults(verse).join("\n") == ""
  expect words_of(verse.join(" ")).filter_map(word => Thing.from_name(word))
    == charge.flat_map(thing => [thing, thing])
}

test "any word can be the last, in a disaster of any size" {
  lead_up = laps(each(0, 4, 8, 16))
  for last in Thing.all {
    expect verse_faults(compose(lead_up + [last]).verse).join("\n") == ""
  }
}

test "the landing and the apology bring out no word, and name the two people" {
  Finale { landing, apology, .. } = compose(laps(each(0..=Thing.all.size)))
  expect words_of("{landing} {apology}").filter_map(word => Thing.from_name(word)) == []
  expect landing.ends_with(" RELATIVE") and apology.starts_with(`"Sorry," said WEARER`)
}

test "a longer walk earns a bigger disaster" {
  landings = [0, 1, 4, 5, 8, 9, 16, 17, 100].map(steps => compose(laps(steps)).landing)
  expect landings.map(landing => landing.trim_suffix(" RELATIVE")).join(", ")
    == "belonging to, over, over, on, on, which was, which was, onto, onto"
  for steps in 0..70 {
    expect compose(laps(steps + 1)).verse.size > compose(laps(steps)).verse.size
  }
}

// The finale is all one sentence, so it's read a line at a time.
test "every line of the finale suits any pronoun" {
  Finale { verse, landing, apology } = compose(laps(each(0..=Thing.all.size)))
  expect (verse + [landing, apology]).flat_map(line => misfits(line)) == []
}
