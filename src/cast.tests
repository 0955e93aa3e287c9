import ./spoilers { things_in }

test "a name can't control the terminal" {
  expect Cast("  Ada \t B ", "\u{1b}[2JGran").fill("WEARER, RELATIVE") == "Ada B, \u{fffd}[2JGran"
}

test "only whole words are filled in" {
  line = "He held his breath; the heel he'd raised hid him."
  expect Cast("Tom, he", "").fill(line) == line
  expect Cast("Ada, she", "").fill(line) == "She held her breath; the heel she'd raised hid her."
  expect Cast("Sam", "").fill(line) == "They held their breath; the heel they'd raised hid them."
}

test "a name is left as it is, but for a capital at the start of a line" {
  cast = Cast("RELATIVE", "his mother")
  expect cast.fill("RELATIVE eyes WEARER's socks.") == "His mother eyes RELATIVE's socks."
  expect cast.fill("over RELATIVE.") == "over his mother."
}

test "a name gets only the capital that its own writing would give it" {
  expect Cast("ნინო", "").fill("WEARER") == "ნინო"
  expect Cast("\u{1c6}emal", "").fill("WEARER") == "\u{1c5}emal"
  expect Cast("émile", "").fill("WEARER") == "Émile"
}

test "either name gives away a word, however it's typed" {
  name = each("the cat", "Catherine", "CAT", "c\u{200b}at", "\u{ff43}\u{ff41}\u{ff54}")
  cast = each(Cast(name, "Gran"), Cast("Tom", name))
  expect Thing.all.filter(thing => cast.gives_away(thing)) == [:cat]
}

test "a word is given away even if an accent follows it" {
  cast = Cast(each("Nun\u{303}ez", "NUN\u{303}EZ", "Nu\u{f1}ez"), "Gran")
  expect Thing.all.filter(thing => cast.gives_away(thing)) == [:nun]
}

test "a word is given away if the capital at the start of a line would spell it" {
  cast = Cast("Tom", "\u{17f}oup")
  expect cast.fill("RELATIVE") == "Soup" and cast.gives_away(:soup)
  expect Cast("Tom", "\u{df}oup").gives_away(:soup)
}

test "a word that's printed in a name is given away, whatever is around it" (
  before: Text,
  thing: Thing,
  after: Text,
) {
  accent = each("", "\u{301}", "\u{307}", "\u{323}")
  cast = Cast("Tom", "{before}{thing.name}{accent}{after}")
  expect things_in(cast.fill("RELATIVE, RELATIVE")).filter(other => not cast.gives_away(other))
    == []
}
