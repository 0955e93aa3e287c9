// Whole games, each compared with what the plain version in model.tests prints.
import server/scenarios { CommandResult, run_command }
import ./cast { Cast }
import ./main { run_named, with_tool }
import ./model { Move }
import ./pronouns { Pronoun }
import ./things { Thing }
import ./walk { Walk }

// Typing these two answers has to give the game about this cast, to the letter.
pub fn expect_game(answers: Str, cast: Cast, seed: Int = 3, moves: [Move] = [:step, :reach]) {
  typed = "{answers}\n" + moves.map(move => move.typed()).join("")
  played = run_command("--seed {seed}", input: typed)
  expect played == CommandResult { exit_code: 0, stdout: model.transcript(seed, cast, moves) }
}

fn expect_model(seed: Int, pronoun: Pronoun, moves: [Move]) {
  cast = Cast { wearer: "Ada", pronoun, relative: "Uncle Ted" }
  expect_game("Ada, {pronoun.name}\nUncle Ted", cast, seed, moves)
}

test "any moves print just what a plain model does" (seed: Int, pronoun: Pronoun, moves: List<Move>)
    with scenarios {
  with_tool(() => expect_model(seed, pronoun, moves))
}

// Generated moves seldom walk far before they reach or quit.
test "a walk of any length prints just what the model does" with scenarios {
  with_tool(() => {
    steps = each(0..=70)
    expect_model(steps, Pronoun.all[steps % 3], List.filled(steps, Move.step) + [:reach])
  })
}

// What a player may type between two steps. A generated guess would seldom be right.
type Aside = right_word | spelled_word | previous_word | hint | help | arrow_key

// A step for each list of asides, and then those asides.
fn moves_with(asides: [List<Aside>], seed: Int) -> List<Move> {
  var walk = Walk.start(Cast("Ada", "Uncle Ted"), seed) else panic("there's nothing to dodge")
  var moves = List<Move>(), previous = Thing.cat
  for after_step in asides {
    thing = walk.step()
    moves.push(:step)
    for aside in after_step {
      moves.push(match aside {
        :right_word => :guess(thing)
        :spelled_word => :spelled(thing)
        :previous_word => :guess(previous)
        :hint => :hint
        :help => :help
        :arrow_key => :arrow_key(:guess(thing))
      })
    }

    previous = thing
  }

  moves
}

test "a walk full of guesses prints just what the model does" (
  seed: Int,
  pronoun: Pronoun,
  asides: List<List<Aside>>,
) with scenarios {
  with_tool(() => expect_model(seed, pronoun, moves_with(asides, seed)))
}

test "every run of up to four asides prints just what the model does, lap after lap"
    with scenarios {
  var runs: List<List<Aside>> = [[]]
  for size in 0..4 {
    for run in runs.filter(earlier => earlier.size == size) {
      for aside in Aside.all { runs.push(run + [aside]) }
    }
  }

  with_tool(() => expect_model(5, each(Pronoun.all), moves_with(runs, 5)))
}

test "more hints than any word has letters print just what the model does, lap after lap"
    with scenarios {
  asides = List.filled(2 * Thing.all.size, List.filled(9, Aside.hint) + [:right_word])
  with_tool(() => expect_model(5, :they, moves_with(asides, 5)))
}

// All that's indented, as far as the apology.
fn verse_of(played: CommandResult) -> Text {
  played.stdout.cut_text("Sorry").0.lines().filter(line => line.starts_with("  ")).join("\n")
}

test "guesses and hints change nothing in the verse" (seed: Int, asides: List<List<Aside>>)
    with scenarios {
  with_tool(() => {
    typed = moves_with(asides, seed).map(move => move.typed()).join("")
    expect verse_of(run_named("--seed {seed}", typed))
      == verse_of(run_named("--seed {seed}", "\n".repeat(asides.size)))
  })
}
