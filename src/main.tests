// These tests run the real main on a simulated machine, and follow a game from its start to its
// end. Other whole games are in names.tests, secrecy.tests, against_model.tests and
// saved_games.tests.
import server/scenarios { CommandResult, becomes_true, run_command, start_command }
import ./prosody { verse_faults }
import ./things { Thing }

pub fn with_tool(session: fn()) { scenarios.run(main, autostart: false, session) }

// Names the two people, and then types the moves.
pub fn run_named(arguments: Str, moves: Str) -> CommandResult {
  run_command(arguments, input: "Ada, she\nUncle Ted\n{moves}")
}

test "with nobody named, nothing happens" with scenarios {
  with_tool(() => {
    played = run_command("", input: each("", "Ada\n"))
    expect played.exit_code == 0 and not played.stdout.contains("Sorry")
  })
}

test "each Enter prints a couplet that swerves, and one more crackle" with scenarios {
  with_tool(() => {
    steps = each(0, 1, 5, 40)
    played = run_named("", "\n".repeat(steps))
    expect played.exit_code == 0
    expect played.stdout.count("... ") == steps

    socks = played.stdout.lines().filter(line => line.contains("(_| |_)"))
    expect socks.size == steps + 1
    for taken, row in socks { expect row.count("*") == taken }
  })
}

test "a seed repeats a walk, and has to be a number" with scenarios {
  with_tool(() => {
    first = run_named("--seed 7", "\n\n\n")
    expect run_named("--seed 7", "\n\n\n") == first
    expect run_named("--seed 8", "\n\n\n") != first

    refused = run_command("--seed wool")
    expect refused.exit_code == 2 and refused.stdout == "" and refused.stderr.contains("seed")
  })
}

test "with no seed, each run takes a route of its own" with scenarios {
  with_tool(() => {
    lap = "\n".repeat(Thing.all.size)
    expect Set.of(List.filled_by(20, _ => run_named("", lap).stdout)).size == 20
  })
}

test "a guess isn't repeated back, and isn't a step" with scenarios {
  with_tool(() => {
    expect run_named("", "cat\nquit\n").stdout == run_named("", "quit\n").stdout + "{controls}\n"
    expect run_named("--seed 3", "\ncat\nvicar\nquit\n").stdout
      == run_named("--seed 3", "\nquit\n").stdout
        + "Not that. Two tries left.\nYes! But don't say it. 2 points.\n"
  })
}

test "reaching out ends the walk, and so does the end of the input" with scenarios {
  with_tool(() => {
    reached = run_named("--seed 1", "\n\nreach\n\n\n")
    expect reached.stdout.count("... ") == 2
    expect reached.stdout.contains("Ada takes aim at Uncle Ted's nose.\n\n  ZZAP!\n")
    expect reached.stdout.contains("Sorry")
    expect run_named("--seed 1", "\n\n") == reached
  })
}

test "a finger with no charge makes no spark" with scenarios {
  with_tool(() => {
    printed = run_named("", "reach\n").stdout
    expect printed.contains("belonging to Uncle Ted.") and not printed.contains("AP!")
  })
}

test "the finale scans and rhymes as it's printed, with a couplet for each word" with scenarios {
  with_tool(() => {
    steps = each(1, 5, 9, 17, 40)
    printed = run_command("", input: "\n\n" + "\n".repeat(steps) + "reach\n").stdout
    (_, some(after_spark)) = printed.cut_text("ZAP!\n\n") else panic("there was no spark")

    // The landing, which doesn't have to scan, is indented further.
    verse = after_spark.cut_text("\n      ").0.lines().map(line => "{line.trim()}")
    expect verse.size % 2 == 0 and verse.size >= 4 + 2 * steps
    expect verse_faults(verse).join("\n") == ""
  })
}

test "each line is answered before the next is typed" with scenarios {
  with_tool(() => {
    player = start_command("", has_terminal: true)
    for (typed, expected) in [
      ("", "Who is wearing"),
      ("Ada\r", "which unsuspecting relative"),
      ("Gran\r", "Press Enter"),
      ("\r", "(_| |_) *"),
      ("rhubarb\r", "Two tries left"),
      ("hint\r", "It goes: "),
      ("reach\r", "said Ada"),
    ] {
      player.type_text(typed)
      expect becomes_true(1s, () => player.stdout().contains(expected))
    }

    expect player.wait_for_exit(1s) == 0
  })
}
