// Whole games, to see that no dodged word is printed before the spark.
import server/scenarios { run_command }
import ./couplets
import ./main { run_named, with_tool }
import ./spoilers { things_in }
import ./things { Thing }

test "nothing that's printed before the spark has any of the words in it" (seed: u32)
    with scenarios {
  with_tool(() => {
    moves = each("\n", "\nhint\nhelp\ncat\nlamp\ndog\n").repeat(40) + "cat\nquit\n"
    printed = run_command("--seed {seed}", input: "\n\n{moves}").stdout
    expect things_in(printed) == []
  })
}

// A hint's letters are spaced out, so the test above wouldn't see a word in them.
test "no hint in a game spells out a word, however often I ask" (seed: u32) with scenarios {
  with_tool(() => {
    moves = ("\n" + "hint\n".repeat(9)).repeat(Thing.all.size) + "quit\n"
    printed = run_named("--seed {seed}", moves).stdout
    hints = printed.lines().filter_map(line => line.strip_prefix("It goes:"))
    expect hints.size == 9 * Thing.all.size
    expect things_in(hints.join("\n").replace(" ", "")) == []
  })
}

test "names that spoil every rhyme are asked for again" with scenarios {
  with_tool(() => {
    spoiler = Thing.all.map(thing => thing.name).join(" ")
    printed = run_command("", input: "{spoiler}\n\nAda\nGran\n\n").stdout
    expect printed.count("Who is wearing") == 2 and printed.contains("said Ada")

    (before_spark, _) = printed.cut_text("ZAP!")
    expect things_in(before_spark) == []
  })
}

// Reads a transcript as a player would: which thing was each couplet about?
fn things_dodged(walk_part: Str) -> List<Thing> {
  lines = walk_part.lines()
  var dodged = List<Thing>()
  for at, line in lines {
    if not line.contains("... ") { continue }
    setup = lines[at - 1].trim()
    thing = Thing.all.first_where(thing => couplets.dodging(thing, dodged.size + 1).setup == setup)
    dodged.push(thing else panic("no couplet begins with {setup}"))
  }

  dodged
}

type Steps = Int where 1 <= it <= 70

test "what was dodged is kept secret, and then all comes out in order, whoever is named" (
  seed: u32,
  steps: Steps,
  in_wearer: Thing,
  in_relative: Thing,
) with scenarios {
  with_tool(() => {
    names = "Mr {in_wearer.name.upper_ascii()}son\nthe {in_relative.name}\n"
    printed = run_command("--seed {seed}", input: names + "\n".repeat(steps) + "reach\n").stdout
    (walk_part, some(finale_part)) = printed.cut_text("ZAP!") else panic("there was no spark")

    dodged = things_dodged(walk_part)
    expect dodged.size == steps
    expect things_in(walk_part).filter(thing => dodged.has(thing)) == []

    shouted = finale_part.lines().filter_map(line => {
      Thing.all.first_where(thing => line.ends_with(" the {thing.name.upper_ascii()},"))
    })

    expect shouted == dodged
  })
}
