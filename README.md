# The Rhyme Builds Up

This is a comic verse game for the terminal. Someone shuffles across a carpet in wool socks, towards
an unsuspecting relative. Each step prints a couplet that heads for an obvious rhyme and then dodges
it, and you can try to guess the missing word. When you put out a finger there is a spark, and all
the dodged words come out in one rhyming catastrophe.

## A short game

Build the program with `stet build`. This command then plays a whole game. It names Ada and Uncle
Ted, takes a step, guesses "vicar", takes another step, asks for a hint, and reaches out.

    printf 'Ada, she\nUncle Ted\n\nvicar\n\nhint\nreach\n' | tmp/main --seed 3

It prints this:

    THE RHYME BUILDS UP

    Who is wearing the socks? (Just a name, or as in "Ada, she".)
    And which unsuspecting relative is at the far end of the room?

          ___     Ada stands at the edge of the carpet, in new wool socks.
         (-_-)    Uncle Ted suspects nothing.
        (_| |_)

    Press Enter to take a step, or type "reach" to put out a finger.
      She smelled a sermon, shuffled quicker,
      and only just got round the... local branch of the Church of England.

          _,_     One of Ada's hairs takes an interest.
         (._.)    Uncle Ted turns a page.
        (_| |_) *

    Know the missing word? Type it, or ask for a "hint".
    Yes! But don't say it. 3 points.
      A bowl of bubbles gave a swish.
      She veered, for fear she'd fry the... small wet lodger.

          _,_     It wakes the hair next to it.
         (._.)    Uncle Ted considers seven across.
        (_| |_) * *

    It goes: f _ _ _
      Ada takes aim at Uncle Ted's nose.

      ZZAP!

      Then she put out a finger, as if for a lark,
      and there hopped from that innocent nose a small spark,
      and the spark shot off sideways and went for the VICAR,
      who said something unholy and started to flicker,
      and the vicar, still blessing things, fell on the FISH,
      who had always liked flying, and now got its wish,
      and the fish, with a slap you could frame, hit the tray,
      and the tea left its cups and went all the one way:
          over Uncle Ted.

      "Sorry," said Ada. "It's the socks."

      1. VICAR, 3 points: local branch of the Church of England.
      2. FISH, missed: small wet lodger.
      Ada scores 3 out of 6.

## How to play

Run `tmp/main`, and answer its two questions with a name each. Then type one line at a time.

| Type | To |
|-|-|
| Enter | take a step, which dodges another word |
| the missing word | guess it |
| `hint` | see one more letter of the word |
| `help` | see the controls again |
| `reach` or `r` | put out a finger, and let all the words out |
| `quit` or `q` | leave with nothing said |

Each dodged word adds a crackle, `*`, beside the socks. The lines tighten at the fifth step and
again at the ninth. The disaster is of a new order at the fifth, the ninth and the seventeenth.

Each run meets the words in a different order. To get the same order again, give the same number
after `--seed`.

### Guesses and points

You have three tries at each step's word, until you get it or take another step. It's worth 3 points
on the first try, 2 on the second and 1 on the third. Only the exact word is right, so a plural, an
earlier step's word or a repeated mistake costs a try.

A hint uses no try, but the word is then worth 1 point. The first hint at each step shows the first
letter, and a blank for each of the others. Each further hint fills in the next letter, and costs
nothing more. The last letter always stays blank.

If any guess or hint counted, a score card follows the apology, as in the game above.

### How a line is read

A move goes by the line's first word, so `touch the chair` reaches out. Any other line is a guess,
and only its last word counts, as in `Is it the LAMP?`. You can also spell a word out, as a hint
does. Two or more single letters, as in `s o u p`, are one guess and never a move.

Capitals make no difference, and nor does punctuation or an emoji round a word. A line of only
punctuation is taken as `help`.

Arrow keys neither recall nor edit a line. During the walk, a line with one in it is taken as
`help`, so it costs nothing, and you can type it again.

### Names and pronouns

If you leave the names blank, you get Nigel and Aunt Maud.

The verse calls the wearer "they", unless the name begins with a title such as Mr or Aunt, or you
give a pronoun. Put it after the last comma or in round brackets at the end, as in `Ada, she` or
`Smith, Jo (she/her)`. The pronouns are he, she and they, and him, her and them will do too. Any
other answer is all name, such as `Smith, Jo`, `Ted (retired)`, `Ada she` or `Ada, xe`.

To give two forms of a pronoun, use a slash and not a comma. `Ada (she, her)` is read by its last
comma, so the name would be "Ada (she".

A word that's in a name is left out of the walk, so Catherine never meets the cat.

## What is proved, and what is only tested

The program is written in Stet, whose compiler can prove that a rule holds in every possible game. A
test only tries some games. `stet prove` checks the proofs, and `stet test --scripts` runs the
tests.

### Proved

These rules are proved for the walk:
- Each step dodges one word, and prints that word's couplet and a picture. The picture has one
  crackle beside the socks for each word so far.
- No word comes twice running, or comes again before all the others in the walk have come once.
- A word that the program has found in a name is never dodged. Finding it there is only tested.

These are proved for the finale:
- It comes once, when you reach out, and no step comes after it. All of it is printed, and then the
  apology.
- It has a couplet for every dodged word, in order. The spark hits the first word, and each word
  hits the next.
- A longer walk has a longer finale.

These are proved for guesses and hints:
- They never change the couplets, the crackles or the finale.
- Each step gives you three tries, and scores once at most. The right word earns 3, 2 or 1 points by
  the try, or 1 after a hint. A wrong guess uses a try, and a hint doesn't.
- A hint shows the word's own letters in their places, and never the last one. Each hint adds a
  letter until only the last is blank, and a later hint at that step never shows fewer.
- The card gives every step the points that you were told, and its total is their sum. It never
  comes before the finale, and always follows it if you have any points.
- Asking for help is never a step, a guess, a hint or the spark. The part of the program that works
  out what a line means takes any line with an arrow key in it as `help`.

It's also proved that no input makes the program crash, unless it runs out of memory.

### Only tested

The proofs leave two gaps, which the tests cover:
- They say what a step, a guess or a hint does, but not that the line you typed is taken for the
  right one. Nor do they say that it counts exactly once, or that the word which is judged is the
  one you typed.
- They say that the verse and the card are printed, but not that those are well worded, or that the
  names and pronouns are put into them correctly.

These rules are only tested too:
- No dodged word is printed before the spark, even inside a longer word or spaced out in a hint.
- Every couplet scans up to its swerve, and rhymes with its own word and no other in the room. What
  is said in place of the word doesn't rhyme with it. The finale scans and rhymes in any order.
- As the walk goes on, the lines tighten, the evasions get more desperate, the hair rises and the
  disasters get worse.
- The verse suits "she" and "they" as well as "he".
- Names, pronouns and titles are read as this page and NOTES.md say.
- A seed repeats a walk, and runs with no seed differ.
- Everything else that a game prints, such as the help and the card's "missed" and "not tried", is
  right. The tests compare whole games with saved ones, and with a second, simpler version of the
  game.

The tests read every couplet that can be printed, since it's proved that no new one appears after
the 40th step. But they judge rhythm, rhyme and grammar by hand-made lists of words. So they can
miss a rhyme that isn't listed, a line that can be stressed in two ways, or an unusual slip in
grammar. Whether a clue is easy enough, or funny, was judged by reading it.

## Changing the program

SPEC.md is the owner's brief, and NOTES.md has the finer rules. The game's loop is in src/main.stet.

To add a word, put it in src/things.stet. The compiler will then ask for its three couplets and its
part in the finale. The tests will ask for its rhymes, and for the stress of each word that's new to
them, which go in test/words/. List its common rhymes too, and not just those that you used.

To keep a game as a test, save it in test/games/. The top of src/saved_games.tests shows how.
