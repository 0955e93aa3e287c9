// These tests run the real main on a simulated machine.
import server/scenarios { CommandResult, becomes_true, run_command, start_command }
import ./cast { Cast, Pronoun }
import ./model { Move }
import ./prosody { verse_faults }
import ./spoilers { things_in }
import ./things { Thing }

pub fn with_tool(session: fn()) { scenarios.run(main, autostart: false, session) }

// Names the two people, and then types the moves.
fn run_named(arguments: Str, moves: Str) -> CommandResult {
  run_command(arguments, input: "Ada, she\nUncle Ted\n{moves}")
}

test "each Enter prints a couplet that swerves, and one more crackle" with scenarios {
  with_tool(() => {
    steps = each(0, 1, 5, 40)
    played = run_named("", "\n".repeat(steps))
    expect played.exit_code == 0
    expect played.stdout.count("... ") == steps

    socks = played.stdout.lines().filter(line => line.contains("(_| |_)"))
    expect socks.size == steps + 1
    for taken, row in socks { expect row.count("*") == taken }
  })
}

test "a seed repeats a walk, and has to be a number" with scenarios {
  with_tool(() => {
    first = run_named("--seed 7", "\n\n\n")
    expect run_named("--seed 7", "\n\n\n") == first
    expect run_named("--seed 8", "\n\n\n") != first

    refused = run_command("--seed wool")
    expect refused.exit_code == 2 and refused.stdout == "" and refused.stderr.contains("seed")
  })
}

test "with no seed, each run takes a route of its own" with scenarios {
  with_tool(() => {
    lap = "\n".repeat(Thing.all.size)
    expect Set.of(List.filled_by(20, _ => run_named("", lap).stdout)).size == 20
  })
}

test "reaching out ends the walk, and so does the end of the input" with scenarios {
  with_tool(() => {
    reached = run_named("--seed 1", "\n\nreach\n\n\n")
    expect reached.stdout.count("... ") == 2
    expect reached.stdout.contains("Ada takes aim at Uncle Ted's nose.\n\n  ZZAP!\n")
    expect reached.stdout.contains("Sorry")
    expect run_named("--seed 1", "\n\n") == reached
  })
}

test "a guess isn't repeated back, and isn't a step" with scenarios {
  with_tool(() => {
    expect run_named("", "cat\nquit\n").stdout == run_named("", "quit\n").stdout + "{controls}\n"
    expect run_named("--seed 3", "\ncat\nvicar\nquit\n").stdout
      == run_named("--seed 3", "\nquit\n").stdout
        + "Not that. Two tries left.\nYes! But don't say it. 2 points.\n"
  })
}

test "the verse is about the people who were named" with scenarios {
  with_tool(() => {
    printed = run_named("", "\n".repeat(40)).stdout
    expect printed.contains("said Ada") and printed.contains("Uncle Ted.")
    expect not printed.words().any(word => word is "he" | "He" | "his" | "His" | "him")
  })
}

test "a pronoun counts when it's typed as the question shows it" with scenarios {
  with_tool(() => {
    wearer = each(`"Ada, she"`, "Ada, she.", "Ada, she / her")
    expect run_command("--seed 3", input: "{wearer}\nUncle Ted\n\n") == run_named("--seed 3", "\n")
  })
}

test "the relative can have a pronoun too" with scenarios {
  with_tool(() => {
    expect_game("Ada, she\nGran, she", Cast { wearer: "Ada", pronoun: :she, relative: "Gran" })
  })
}

test "a pronoun can be in brackets, and him, her or them will do" with scenarios {
  with_tool(() => {
    (answers, wearer, pronoun, relative, steps) = each(
      ("Ada (she/her)\nUncle Ted (He/Him)", "Ada", Pronoun.she, "Uncle Ted", 1),
      ("Tom, him\nTed (retired)", "Tom", Pronoun.he, "Ted (retired)", 1),
      ("Smith, Jo (her)\nSmith, Al", "Smith, Jo", Pronoun.she, "Smith, Al", 0),
      ("Daddy (them)\nAda, xe", "Daddy", Pronoun.they, "Ada, xe", 0),
    )

    moves = List.filled(steps, Move.step) + [:reach]
    expect_game(answers, Cast { wearer, pronoun, relative }, moves: moves)
  })
}

test "a pronoun with no name goes to the usual person" with scenarios {
  with_tool(() => {
    (answers, pronoun) = each((", he\n", Pronoun.he), (", she\n(they)", Pronoun.she))
    expect_game(answers, Cast { wearer: "Nigel", pronoun, relative: "Aunt Maud" })
  })
}

test "Aunty is she, and Granddad is he" with scenarios {
  with_tool(() => {
    aunty = Cast { wearer: "Aunty Jo", pronoun: :she, relative: "Gran" }
    expect_game("Aunty Jo\n\"Gran, she\"", aunty)

    granddad = Cast { wearer: "Granddad", pronoun: :he, relative: "Ada she" }
    expect_game("Granddad\nAda she", granddad, moves: [:reach])
  })
}

test "it's Sam who doesn't read the book, and not its pages" with scenarios {
  with_tool(() => {
    printed = run_command("--seed 11", input: "Sam\n\n" + "\n".repeat(6)).stdout
    expect printed.contains("  Its final chapter shook.\n  They did not read the... er, the film,")
  })
}

test "a name that ends in a full stop doesn't get a second" with scenarios {
  with_tool(() => {
    printed = run_command("", input: "Tom Jr.\nSammy Davis Jr.\n\n").stdout
    expect printed.lines().last_items(4).join("\n")
      == "      over Sammy Davis Jr.\n\n  \"Sorry,\" said Tom Jr. \"It's the socks.\"\n"
  })
}

test "wherever a name ends a sentence, its own stop stands in for the full stop" with scenarios {
  with_tool(() => {
    stop = each(".", "!", "?", "...", "…")
    moves = "\n".repeat(each(0, 1, 5, 9, 30))
    plain = run_command("--seed 1", input: "Tom Jr\nTed Sr\n{moves}").stdout
    expected = plain
      .replace("Jr.", "Jr")
      .replace("Sr.", "Sr")
      .replace("Jr", "Jr{stop}")
      .replace("Sr", "Sr{stop}")
    expect run_command("--seed 1", input: "Tom Jr{stop}\nTed Sr{stop}\n{moves}").stdout == expected
  })
}

test "names that spoil every rhyme are asked for again" with scenarios {
  with_tool(() => {
    spoiler = Thing.all.map(thing => thing.name).join(" ")
    printed = run_command("", input: "{spoiler}\n\nAda\nGran\n\n").stdout
    expect printed.count("Who is wearing") == 2 and printed.contains("said Ada")

    (before_spark, _) = printed.cut_text("ZAP!")
    expect things_in(before_spark) == []
  })
}

test "with nobody named, nothing happens" with scenarios {
  with_tool(() => {
    played = run_command("", input: each("", "Ada\n"))
    expect played.exit_code == 0 and not played.stdout.contains("Sorry")
  })
}

test "nothing that's printed before the spark has any of the words in it" (seed: u32)
    with scenarios {
  with_tool(() => {
    moves = each("\n", "\nhint\nhelp\ncat\nlamp\ndog\n").repeat(40) + "cat\nquit\n"
    printed = run_command("--seed {seed}", input: "\n\n{moves}").stdout
    expect things_in(printed) == []
  })
}

// A hint's letters are spaced out, so the test above wouldn't see a word in them.
test "no hint in a game spells out a word, however often I ask" (seed: u32) with scenarios {
  with_tool(() => {
    moves = ("\n" + "hint\n".repeat(9)).repeat(Thing.all.size) + "quit\n"
    printed = run_named("--seed {seed}", moves).stdout
    hints = printed.lines().filter_map(line => line.strip_prefix("It goes:"))
    expect hints.size == 9 * Thing.all.size
    expect things_in(hints.join("\n").replace(" ", "")) == []
  })
}

test "a finger with no charge makes no spark" with scenarios {
  with_tool(() => {
    printed = run_named("", "reach\n").stdout
    expect printed.contains("belonging to Uncle Ted.") and not printed.contains("AP!")
  })
}

// Reads a transcript as a player would: which thing was each couplet about?
fn things_dodged(walk_part: Str) -> List<Thing> {
  lines = walk_part.lines()
  var dodged = List<Thing>()
  for at, line in lines {
    if not line.contains("... ") { continue }
    setup = lines[at - 1].trim()
    thing = Thing.all.first_where(thing => couplets.dodging(thing, dodged.size + 1).setup == setup)
    dodged.push(thing else panic("no couplet begins with {setup}"))
  }

  dodged
}

type Steps = Int where 1 <= it <= 70

test "what was dodged is kept secret, and then all comes out in order, whoever is named" (
  seed: u32,
  steps: Steps,
  in_wearer: Thing,
  in_relative: Thing,
) with scenarios {
  with_tool(() => {
    names = "Mr {in_wearer.name.upper_ascii()}son\nthe {in_relative.name}\n"
    printed = run_command("--seed {seed}", input: names + "\n".repeat(steps) + "reach\n").stdout
    (walk_part, some(finale_part)) = printed.cut_text("ZAP!") else panic("there was no spark")

    dodged = things_dodged(walk_part)
    expect dodged.size == steps
    expect things_in(walk_part).filter(thing => dodged.has(thing)) == []

    shouted = finale_part.lines().filter_map(line => {
      Thing.all.first_where(thing => line.ends_with(" the {thing.name.upper_ascii()},"))
    })

    expect shouted == dodged
  })
}

// Typing these two answers has to give the game about this cast, to the letter.
fn expect_game(answers: Str, cast: Cast, seed: Int = 3, moves: [Move] = [:step, :reach]) {
  typed = "{answers}\n" + moves.map(move => move.typed()).join("")
  played = run_command("--seed {seed}", input: typed)
  expect played == CommandResult { exit_code: 0, stdout: model.transcript(seed, cast, moves) }
}

fn expect_model(seed: Int, pronoun: Pronoun, moves: [Move]) {
  cast = Cast { wearer: "Ada", pronoun, relative: "Uncle Ted" }
  expect_game("Ada, {pronoun.name}\nUncle Ted", cast, seed, moves)
}

test "any moves print just what a plain model does" (seed: Int, pronoun: Pronoun, moves: List<Move>)
    with scenarios {
  with_tool(() => expect_model(seed, pronoun, moves))
}

// Generated moves seldom walk far before they reach or quit.
test "a walk of any length prints just what the model does" with scenarios {
  with_tool(() => {
    steps = each(0..=70)
    expect_model(steps, Pronoun.all[steps % 3], List.filled(steps, Move.step) + [:reach])
  })
}

// What a player may type between two steps. A generated guess would seldom be right.
type Aside = right_word | spelled_word | previous_word | hint | help | arrow_key

// A step for each list of asides, and then those asides.
fn moves_with(asides: [List<Aside>], seed: Int) -> List<Move> {
  var walk = Walk.start(Cast("Ada", "Uncle Ted"), seed) else panic("there's nothing to dodge")
  var moves = List<Move>(), previous = Thing.cat
  for after_step in asides {
    thing = walk.step()
    moves.push(:step)
    for aside in after_step {
      moves.push(match aside {
        :right_word => :guess(thing)
        :spelled_word => :spelled(thing)
        :previous_word => :guess(previous)
        :hint => :hint
        :help => :help
        :arrow_key => :arrow_key(:guess(thing))
      })
    }

    previous = thing
  }

  moves
}

test "a walk full of guesses prints just what the model does" (
  seed: Int,
  pronoun: Pronoun,
  asides: List<List<Aside>>,
) with scenarios {
  with_tool(() => expect_model(seed, pronoun, moves_with(asides, seed)))
}

// All that's indented, as far as the apology.
fn verse_of(played: CommandResult) -> Text {
  played.stdout.cut_text("Sorry").0.lines().filter(line => line.starts_with("  ")).join("\n")
}

test "guesses and hints change nothing in the verse" (seed: Int, asides: List<List<Aside>>)
    with scenarios {
  with_tool(() => {
    typed = moves_with(asides, seed).map(move => move.typed()).join("")
    expect verse_of(run_named("--seed {seed}", typed))
      == verse_of(run_named("--seed {seed}", "\n".repeat(asides.size)))
  })
}

test "every run of up to four asides prints just what the model does, lap after lap"
    with scenarios {
  var runs: List<List<Aside>> = [[]]
  for size in 0..4 {
    for run in runs.filter(earlier => earlier.size == size) {
      for aside in Aside.all { runs.push(run + [aside]) }
    }
  }

  with_tool(() => expect_model(5, each(Pronoun.all), moves_with(runs, 5)))
}

test "more hints than any word has letters print just what the model does, lap after lap"
    with scenarios {
  asides = List.filled(2 * Thing.all.size, List.filled(9, Aside.hint) + [:right_word])
  with_tool(() => expect_model(5, :they, moves_with(asides, 5)))
}

test "the finale scans and rhymes as it's printed, with a couplet for each word" with scenarios {
  with_tool(() => {
    steps = each(1, 5, 9, 17, 40)
    printed = run_command("", input: "\n\n" + "\n".repeat(steps) + "reach\n").stdout
    (_, some(after_spark)) = printed.cut_text("ZAP!\n\n") else panic("there was no spark")

    // The landing, which doesn't have to scan, is indented further.
    verse = after_spark.cut_text("\n      ").0.lines().map(line => "{line.trim()}")
    expect verse.size % 2 == 0 and verse.size >= 4 + 2 * steps
    expect verse_faults(verse).join("\n") == ""
  })
}

test "each line is answered before the next is typed" with scenarios {
  with_tool(() => {
    player = start_command("", has_terminal: true)
    for (typed, expected) in [
      ("", "Who is wearing"),
      ("Ada\r", "which unsuspecting relative"),
      ("Gran\r", "Press Enter"),
      ("\r", "(_| |_) *"),
      ("rhubarb\r", "Two tries left"),
      ("hint\r", "It goes: "),
      ("reach\r", "said Ada"),
    ] {
      player.type_text(typed)
      expect becomes_true(1s, () => player.stdout().contains(expected))
    }

    expect player.wait_for_exit(1s) == 0
  })
}
