// Plays each game in test/games/. To add one, save a file there that reads like a terminal:
//
//   # What the game shows.
//   $ rhyme --seed 11
//   A line that's printed.
//   > A line that's typed. A ">" on its own is Enter, and \u{1b} is the character with that code.
//
// The input ends after the last line that's typed.
import server/scenarios { CommandResult, becomes_true, run_command, start_command }
import ./main { with_tool }

const files = embed "../test/games/"

// A line that's typed, and all that has been printed by then.
data Turn { printed_before: Text, typed: Text }

data Game { arguments: Text, turns: List<Turn> = [], printed: Text = "" }

fn unescaped(line: Str) -> Text {
  (before, some(rest)) = line.cut_text(`\u{`) else return line
  (digits, some(after)) = rest.cut('}') else panic("an escape isn't closed")
  code = digits.parse_digits(16) else panic("{digits} isn't a code")
  character = Char.of(u32(code)) else panic("{digits} isn't a character")
  "{before}{character}{unescaped(after)}"
}

fn parse_game(page: Str) -> Game {
  (_, some(session)) = page.cut_text("\n$ rhyme ") else panic("the game has no command")
  lines = session.lines()
  var game = Game { arguments: lines[0] }
  for line in lines[1..] {
    if line.strip_prefix(">") is some(rest) {
      typed = unescaped(rest.trim_prefix(" ")) + "\n"
      game.turns.push(Turn { printed_before: game.printed, typed })
    } else {
      game.printed.add("{line}\n")
    }
  }

  game
}

test parse_game {
  "# About.\n$ rhyme --seed 1\nWho?\n> Ada\\u\{200b}!\\u\{1b}\n>\n\nBye.\n" => Game {
    arguments: "--seed 1",
    turns: [
      Turn { printed_before: "Who?\n", typed: "Ada\u{200b}!\u{1b}\n" },
      Turn { printed_before: "Who?\n", typed: "\n" },
    ],
    printed: "Who?\n\nBye.\n",
  }
}

// It's chosen by name, so that a test which fails says which file to read.
fn any_game() -> Game {
  name = each(files.map(file => "{file.0}"))
  (_, page) = files.first_where(file => file.0 == name) else panic("there's no such game")
  parse_game(page.utf8() else panic("{name} isn't UTF-8"))
}

test "a saved game prints just what its file shows" with scenarios {
  game = any_game()
  typed = game.turns.map(turn => turn.typed).join("")
  with_tool(() => {
    expect run_command(game.arguments, input: typed)
      == CommandResult { exit_code: 0, stdout: game.printed }
  })
}

test "a saved game waits for each line just where its file shows it" with scenarios {
  game = any_game()
  with_tool(() => {
    player = start_command(game.arguments)
    for turn in game.turns {
      expect becomes_true(1s, () => player.stdout() == turn.printed_before)
      player.type_text(turn.typed)
    }
  })
}

const readme: [u8] = embed "../README.md"

test "the game in README.md runs as it's shown" with scenarios {
  (_, some(command)) = readme.utf8_lossy().cut_text("\n    printf '") else panic("no command")
  (typed, some(after_pipe)) = command.cut_text("' | tmp/main ") else panic("it doesn't play")
  (arguments, some(rest)) = after_pipe.cut_text("\n\nIt prints this:\n\n") else panic("no output")
  shown = rest.cut_text("\n#").0.lines().map(line => "{line.trim_prefix("    ")}\n").join("") + "\n"
  with_tool(() => {
    expect run_command(arguments, input: typed.replace(`\n`, "\n"))
      == CommandResult { exit_code: 0, stdout: shown }
  })
}
