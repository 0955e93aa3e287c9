// A plain version of a game, to compare with all that main prints. It takes the route, the verse
// and the pictures from the program, since those have their own checks.
import ./cast { Cast }
import ./couplets
import ./finale
import ./pronouns { Pronoun }
import ./scene
import ./things { Thing }
import ./walk { Walk }

pub type Move =
  | step
  | guess(Thing)
  | spelled(Thing)
  | hint
  | help
  | arrow_key(in_line: Move)
  | reach
  | quit

pub fn Move.typed(self) -> Text {
  match self {
    :step => "\n"
    :guess(thing) => "{thing.name}\n"
    :spelled(thing) => thing.name.char_list().map(letter => "{letter}").join(" ") + "\n"
    :hint => "hint\n"
    :help => "help\n"
    :arrow_key(move) => "{move.typed().trim()} \u{1b}[D\n"
    :reach => "reach\n"
    :quit => "quit\n"
  }
}

const greeting = """
  THE RHYME BUILDS UP

  Who is wearing the socks? (Just a name, or as in "Ada, she".)
  And which unsuspecting relative is at the far end of the room?


  """

const reminder = "Press Enter to take a step, or type \"reach\" to put out a finger.\n"
const invitation = "Know the missing word? Type it, or ask for a \"hint\".\n"

table forms(pronoun: Pronoun) -> List<Text> {
  :he   => ["he", "He", "him", "his", "His"]
  :she  => ["she", "She", "her", "her", "Her"]
  :they => ["they", "They", "them", "their", "Their"]
}

fn filled(line: Str, cast: Cast) -> Text {
  var done = "", word = ""
  for letter in "{line} ".chars {
    if letter is 'a'..='z' | 'A'..='Z' {
      word.push_char(letter)
    } else {
      done.add(if forms(:he).find(word) is some(at) { forms(cast.pronoun)[at] } else { word })
      done.push_char(letter)
      word.clear()
    }
  }

  done.trim_suffix(" ").replace("WEARER", cast.wearer).replace("RELATIVE", cast.relative)
}

fn indented(lines: [Text]) -> Text { lines.map(line => "  {line}\n").join("") + "\n" }

fn stanza(lines: [Text], cast: Cast) -> Text { indented(lines.map(line => filled(line, cast))) }

// A step's word, its evasion as it was printed, and the moves that counted while it was open.
data Puzzle { thing: Thing, evasion: Text, counted: List<Move> = [] }

fn Puzzle.guesses(self) -> Int { @counted.count(move => move is :guess(_)) }
fn Puzzle.is_solved(self) -> Bool { @counted.has(:guess(@thing)) }

fn Puzzle.points(self) -> Int {
  if not @is_solved() { 0 } else if @counted.has(:hint) { 1 } else { 4 - @guesses() }
}

const awards: List<Text> = ["1 point", "2 points", "3 points"]
const regrets: List<Text> = ["Two tries left.", "One try left.", "It will come out in the end."]

fn Puzzle.answer(edit self, move: Move) -> Text {
  @counted.push(if move is :spelled(thing) { :guess(thing) } else { move })
  if move is :hint {
    // There's a letter for each hint so far, but the whole word is never shown.
    letters = @thing.name.char_list().map(letter => "{letter}")
    known = letters[..letters.size - 1].first_items(@counted.count(earlier => earlier is :hint))
    return "It goes: " + (known + List.filled(letters.size - known.size, "_")).join(" ") + "\n"
  }

  if @is_solved() { return "Yes! But don't say it. {awards[@points() - 1]}.\n" }
  "Not that. {regrets[@guesses() - 1]}\n"
}

fn card(puzzles: [Puzzle], cast: Cast) -> Text {
  if puzzles.all(puzzle => puzzle.counted.is_empty()) { return "" }
  var rows = List<Text>()
  for at, puzzle in puzzles {
    var outcome: Text = if puzzle.counted.is_empty() { "not tried" } else { "missed" }
    if puzzle.is_solved() { outcome = awards[puzzle.points() - 1] }
    rows.push("{at + 1}. {puzzle.thing.name.upper_ascii()}, {outcome}: {puzzle.evasion}")
  }

  total = puzzles.sum(puzzle => puzzle.points())
  indented(rows + ["{cast.wearer} scores {total} out of {3 * puzzles.size}."])
}

pub fn transcript(seed: Int, cast: Cast, moves: [Move]) -> Text {
  var walk = Walk.start(cast, seed) else panic("the names leave nothing to dodge")
  var dodged = List<Thing>(), page = greeting + indented(scene.picture(cast, 0)) + reminder
  var puzzles = List<Puzzle>()
  for move in moves {
    is_open = puzzles.last() is some(latest) and not latest.is_solved() and latest.guesses() < 3
    match move {
      :step => {
        thing = walk.step()
        dodged.push(thing)
        couplet = couplets.dodging(thing, dodged.size)
        verse = stanza([couplet.setup, "{couplet.run_up}... {couplet.evasion}"], cast)
        page += verse + indented(scene.picture(cast, dodged.size))
        evasion = verse.cut_text("... ").1 else panic("the couplet doesn't swerve")
        puzzles.push(Puzzle { thing, evasion: evasion.trim_end() })
        if dodged.size == 1 { page += invitation }
        if dodged.size % 4 == 0 { page += reminder }
      }
      :guess(_) | :spelled(_) | :hint => page += if is_open {
        puzzles[puzzles.size - 1].answer(move)
      } else {
        reminder
      }
      :help | :arrow_key(_) => page += if is_open { reminder + invitation } else { reminder }
      :reach => break
      :quit => return page
    }
  }

  page += "  {cast.wearer} takes aim at {cast.relative}'s nose.\n\n"
  if dodged.size > 0 { page += "  " + "Z".repeat(dodged.size) + "AP!\n\n" }
  ending = finale.compose(dodged)
  page += stanza(ending.verse + ["    {ending.landing}."], cast) + stanza([ending.apology], cast)
  page + card(puzzles, cast)
}
