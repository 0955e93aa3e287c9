import ./grammar { misfits }
import ./things { Thing }

test "the picture after three steps" {
  expect picture(Cast("Ada", "the vicar"), 3) == [
    "    ,,,     Ada's fringe begins to lift.",
    "   (._.)    The vicar selects a biscuit.",
    "  (_| |_) * * *",
  ]
}

test "there's one crackle for each word, and they're all beside the socks" {
  charge = each(0..100)
  rows = picture(Cast("", ""), charge)
  expect rows.join("\n").count("*") == charge
  expect rows[rows.size - 1].count("*") == charge
}

// A comma stands taller than a flat hair, and a stroke taller still.
fn height(hair: [Text]) -> Int {
  hair.sum(row => row.count(",") + 2 * (row.count("|") + row.count("/") + row.count(`\`)))
}

test "the hair rises, and never falls" {
  for charge in 0..100 {
    expect height(head(charge + 1).hair) >= height(head(charge).hair)
  }

  for charge in 0..13 {
    expect height(head(charge + 4).hair) > height(head(charge).hair)
  }
}

test "every caption suits any pronoun, and gives no word away" {
  captions = (hair_reports + pastimes).join(" ")
  expect misfits(captions) == []
  expect Thing.all.filter(thing => captions.lower_ascii().contains(thing.name)) == []
}
