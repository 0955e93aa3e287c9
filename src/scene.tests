import ./grammar { misfits }
import ./spoilers { things_in }

test "the picture after three steps" {
  expect picture(Cast("Ada", "the vicar"), 3) == [
    "    ,,,     Ada's fringe begins to lift.",
    "   (._.)    The vicar selects a biscuit.",
    "  (_| |_) * * *",
  ]
}

test "there's one crackle for each word, and they're all beside the socks" {
  charge = each(0..100)
  rows = picture(Cast("", ""), charge)
  expect rows.join("\n").count("*") == charge
  expect rows[rows.size - 1].count("*") == charge
}

// The captions begin in this column.
const figure_width = 12

// A comma stands taller than a flat hair, and a stroke taller still.
fn hair_height(charge: Size) -> Int {
  rows = picture(Cast("", ""), charge)
  hair = rows[..rows.size - 2].map(row => row.first_bytes(figure_width)).join("")
  hair.count(",") + 2 * (hair.count("|") + hair.count("/") + hair.count(`\`))
}

test "the hair in the picture rises, and never falls" {
  for charge in 0..100 { expect hair_height(charge + 1) >= hair_height(charge) }
  for charge in 0..=16 { expect hair_height(charge + 4) > hair_height(charge) }
}

test "the hair has news at every step, until it can be seen from space" {
  reports = List.filled_by(60, charge => {
    rows = picture(Cast("Ada", ""), charge)
    copy rows[rows.size - 3][figure_width..]
  })

  expect Set.of(reports[..25]).size == 25
  expect reports[24..].all(report => report == "Ada's hair can be seen from space.")
}

test "every caption suits any pronoun, and gives no word away" {
  captions = (hair_reports + pastimes).join(" ")
  expect misfits(captions) == []
  expect things_in(captions) == []
}
