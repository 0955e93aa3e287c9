// Whole games, to see that the names and the pronoun which were typed reach the verse.
import server/scenarios { run_command }
import ./against_model { expect_game }
import ./cast { Cast }
import ./main { run_named, with_tool }
import ./model { Move }
import ./pronouns { Pronoun }

test "the verse is about the people who were named" with scenarios {
  with_tool(() => {
    printed = run_named("", "\n".repeat(40)).stdout
    expect printed.contains("said Ada") and printed.contains("Uncle Ted.")
    expect not printed.words().any(word => word is "he" | "He" | "his" | "His" | "him")
  })
}

test "a pronoun counts when it's typed as the question shows it" with scenarios {
  with_tool(() => {
    wearer = each(`"Ada, she"`, "Ada, she.", "Ada, she / her")
    expect run_command("--seed 3", input: "{wearer}\nUncle Ted\n\n") == run_named("--seed 3", "\n")
  })
}

test "the relative can have a pronoun too" with scenarios {
  with_tool(() => {
    expect_game("Ada, she\nGran, she", Cast { wearer: "Ada", pronoun: :she, relative: "Gran" })
  })
}

test "a pronoun can be in brackets, and him, her or them will do" with scenarios {
  with_tool(() => {
    (answers, wearer, pronoun, relative, steps) = each(
      ("Ada (she/her)\nUncle Ted (He/Him)", "Ada", Pronoun.she, "Uncle Ted", 1),
      ("Tom, him\nTed (retired)", "Tom", Pronoun.he, "Ted (retired)", 1),
      ("Smith, Jo (her)\nSmith, Al", "Smith, Jo", Pronoun.she, "Smith, Al", 0),
      ("Daddy (them)\nAda, xe", "Daddy", Pronoun.they, "Ada, xe", 0),
    )

    moves = List.filled(steps, Move.step) + [:reach]
    expect_game(answers, Cast { wearer, pronoun, relative }, moves: moves)
  })
}

test "a pronoun with no name goes to the usual person" with scenarios {
  with_tool(() => {
    (answers, pronoun) = each((", he\n", Pronoun.he), (", she\n(they)", Pronoun.she))
    expect_game(answers, Cast { wearer: "Nigel", pronoun, relative: "Aunt Maud" })
  })
}

test "Aunty is she, and Granddad is he" with scenarios {
  with_tool(() => {
    aunty = Cast { wearer: "Aunty Jo", pronoun: :she, relative: "Gran" }
    expect_game("Aunty Jo\n\"Gran, she\"", aunty)

    granddad = Cast { wearer: "Granddad", pronoun: :he, relative: "Ada she" }
    expect_game("Granddad\nAda she", granddad, moves: [:reach])
  })
}

test "it's Sam who doesn't read the book, and not its pages" with scenarios {
  with_tool(() => {
    printed = run_command("--seed 11", input: "Sam\n\n" + "\n".repeat(6)).stdout
    expect printed.contains("  Its final chapter shook.\n  They did not read the... er, the film,")
  })
}

test "a name that ends in a full stop doesn't get a second" with scenarios {
  with_tool(() => {
    printed = run_command("", input: "Tom Jr.\nSammy Davis Jr.\n\n").stdout
    expect printed.lines().last_items(4).join("\n")
      == "      over Sammy Davis Jr.\n\n  \"Sorry,\" said Tom Jr. \"It's the socks.\"\n"
  })
}

test "wherever a name ends a sentence, its own stop stands in for the full stop" with scenarios {
  with_tool(() => {
    stop = each(".", "!", "?", "...", "…")
    moves = "\n".repeat(each(0, 1, 5, 9, 30))
    plain = run_command("--seed 1", input: "Tom Jr\nTed Sr\n{moves}").stdout
    expected = plain
      .replace("Jr.", "Jr")
      .replace("Sr.", "Sr")
      .replace("Jr", "Jr{stop}")
      .replace("Sr", "Sr{stop}")
    expect run_command("--seed 1", input: "Tom Jr{stop}\nTed Sr{stop}\n{moves}").stdout == expected
  })
}
