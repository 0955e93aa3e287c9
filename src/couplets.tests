import ./prosody { iambic, last_word, rhymes, stumble, words_of }

test "the spec's own couplet" {
  expect dodging(:cat).lines()
    == ["He slid one foot beyond the mat,", "and very nearly brushed the... household mammal."]
}

test "no couplet gives away its own word or any other" {
  verse = Thing.all.flat_map(thing => dodging(thing).lines()).join("\n").lower_ascii()
  expect not verse.contains(each(Thing.all).name)
}

test "every couplet scans, up to and including the word that it doesn't say" {
  stumbles = Thing.all.flat_map(thing => {
    couplet = dodging(thing)
    lines: List<Text> = [couplet.setup, "{couplet.run_up} {thing.name}"]
    lines.filter_map(line => stumble(line, iambic(4)))
  })

  expect stumbles.join("\n") == ""
}

test "a setup rhymes with its own word, and with nothing else in the room" {
  thing = each(Thing.all)
  cue = last_word(dodging(thing).setup)
  expect Thing.all.filter(other => rhymes(cue, other.name)) == [thing]
}

test "an evasion doesn't touch the rhyme" {
  thing = each(Thing.all)
  expect not words_of(dodging(thing).evasion).any(word => rhymes(word, thing.name))
}
