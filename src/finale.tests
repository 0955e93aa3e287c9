import ./prosody { anapestic, last_word, rhymes, stumble, words_of }

test "the cat hits the lamp and the lamp hits the vicar" {
  expect chain_reaction([:cat, :lamp, :vicar]) == [
    "and the spark shot off sideways and went for the CAT,",
    "who inflated to twice its own volume and spat,",
    "and the cat, on all cylinders, flew at the LAMP,",
    "which lit up like a liner and blew its last amp,",
    "and the lamp toppled over and walloped the VICAR,",
    "who said something unholy and started to flicker,",
  ]
}

fn faults(lines: [Text]) -> List<Text> {
  var found = lines.filter_map(line => stumble(line, anapestic()))
  for pair in lines.chunks(2) {
    if not rhymes(last_word(pair[0]), last_word(pair[1])) { found.push("{pair} doesn't rhyme") }
  }

  found
}

// No line depends on more than two neighbours, so this tries every line that there can be.
test "the finale scans and rhymes, whatever hits whatever" {
  first = each(Thing.all)
  for second in Thing.all { expect faults(verse([first, second])).join("\n") == "" }
}

test "each word is hit and then hits, in order, and no other comes out" (charge: List<Thing>) {
  named = words_of(verse(charge).join(" ")).filter_map(word => Thing.from_name(word))
  expect named == charge.flat_map(thing => [thing, thing])
}

test "the finale never stops for breath" (charge: List<Thing>) {
  expect not verse(charge).any(line => line.has('.') or line.has('!') or line.has('?'))
}
