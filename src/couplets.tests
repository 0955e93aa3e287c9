test "the spec's own couplet" {
  expect dodging(:cat).lines()
    == ["He slid one foot beyond the mat,", "and very nearly brushed the... household mammal."]
}

test "no couplet gives away its own word or any other" {
  verse = Thing.all.flat_map(thing => dodging(thing).lines()).join("\n").lower_ascii()
  expect not verse.contains(each(Thing.all).name)
}
