# The Rhyme Builds Up

A comic verse generator. Someone shuffles across a carpet in wool socks, dodging every obvious
rhyme, until they all discharge at once.

    He slid one foot beyond the mat,
    and very nearly brushed the... household mammal.

        _,_     One of Nigel's hairs takes an interest.
       (._.)    Aunt Maud turns a page.
      (_| |_) *

## Playing

    stet build
    tmp/main

Name the sock wearer and a relative, or leave them blank for Nigel and Aunt Maud. Either answer can
end with a pronoun, after its last comma or in round brackets, as in `Ada, she` or
`Smith, Jo (she/her)`. The pronouns are he, she and they, and him, her and them will do too. Any
other answer is all name, such as `Smith, Jo`, `Ted (retired)`, `Ada she` or `Ada, xe`. To give two
forms, use a slash: `Ada (she, her)` is read by its last comma, so the name is "Ada (she".
Whatever follows the slash in those brackets goes with the pronoun, as in `Ada (she/her (mostly))`.
Then:

| Type | To |
|-|-|
| Enter | take a step, and store another word |
| the missing word | guess it |
| `hint` | see its first letter, and a blank for each of the others |
| `hint` again | see one more letter, up to the last but one |
| `help` | see the controls again |
| `reach` or `r` | put out a finger, and let them all go |
| `quit` or `q` | leave with nothing said |

Arrow keys neither recall nor edit a line. During the walk, a line with one in it is `help`, so it
costs nothing, and you can type it again.

The lines tighten at the fifth step and again at the ninth. The disaster is of a new order at the
fifth, the ninth and the seventeenth. Each run takes a different route, unless you give it a seed:

    printf 'Ada, she\nUncle Ted\n\n\nreach\n' | tmp/main --seed 3

A word that's in a name is left out of the walk, so Catherine never meets the cat. A name that only
looks like a word doesn't count, such as "Cátia", or "cat" with a Cyrillic a.

## Guessing

Each step opens its word for three tries, until you get it or move on. It's worth 3 points on the
first try, 2 on the second and 1 on the third. A hint uses no try, but the word is then worth 1.

If a hint doesn't get you there, ask again. Each fills in one more letter, and costs nothing more:

    It goes: c _ _ _ _ _ _
    It goes: c u _ _ _ _ _
    It goes: c u s _ _ _ _

The last letter always stays blank, since no word may be shown before the spark. Each step starts
again from the first letter.

A move goes by the line's first word, so `touch the chair` reaches out. Any other line is a guess,
and only its last word counts, in any case and with any punctuation round it, as in
`Is it the LAMP?`. Emoji and invisible characters count as punctuation, but for an emoji such as 1️⃣
that's built on a digit or a letter. A line of only punctuation is `help`. Only the exact word is
right: a plural, an earlier step's word or a repeated mistake costs a try.

You can also fill in a hint as it's shown. Two or more single letters, as in `s o u p`, are one
guess at what they spell, and never a move.

If any guess or hint counted, a card follows the apology:

    1. CHEESE, 3 points: elderly milk.
    2. CHAIR, 1 point: apparatus for sitting.
    3. DOOR, missed: optional part of the wall.
    4. CLOCK, not tried: cupboard where the time is kept.
    Sam scores 4 out of 12.

## What's proved, and what's tested

Proved, for every walk:
- A step stores the word that it dodged after the earlier ones, and loses none. No word comes twice
  running, or comes again before all the others in the walk have come once.
- A step prints that word's couplet, then the picture, and nothing else but the invitation to guess
  after the first step, or a reminder of the controls after a later one. The evasion is never empty,
  and the picture's last row has one crackle for each word.
- The finale comes once, when you reach out, and no step comes after it.
- The finale has a couplet for each word that was dodged, in order. The first line ends on the word,
  and the second is the one written for that word. The spark hits the first word, and each of the
  others is hit by the one before.
- Every line of the finale is printed once, and then the apology.
- A longer walk has a longer finale.
- Guesses and hints never change the couplets, the crackles or the finale, which go by the steps
  alone.
- Each step opens its word afresh for three tries. The exact word earns 3, 2 or 1 points by the try,
  or 1 after any number of hints. A wrong guess uses a try, and a hint doesn't. With no word open,
  neither changes the score.
- A hint shows the open word's own letters, in their places, and a blank for each of the rest. Each
  step starts with none, and each hint adds one from the left, until only the last is blank. A later
  hint at that step never shows fewer, whatever is typed in between.
- Each step scores once at most. The card has a row for every step, in order, with its word and just
  the points that the reply gave, and its total is their sum. It never comes before the finale, and
  always follows it if there are any points.
- A line of the walk with an escape character in it, as an arrow key sends, is `help`, which is
  never a step, a guess, a hint or the spark. Reading the line, and passing on what it means, is
  only tested.
- A word that was found in either name is never withheld. Finding it there is only tested.
- No input makes the program panic. That doesn't cover running out of memory.

These rules share two gaps, which are only tested:
- What you type. The proofs say what a step, a guess, a hint or reaching out does, but not that your
  line is taken for the right one. Nor do they say that a guess or a hint counts exactly once, or
  that the word that's judged is the one that you typed.
- The wording of the walk, the finale and the card, and how the names and pronouns go into it. It's
  proved that no new couplet appears after the 40th step, so the tests, which read that far, read
  them all.

Also only tested:
- No dodged word is printed before the spark, even inside a longer word. The tests read every
  couplet, caption, reply and hint, and whole games. They read hints without their spaces too.
- Every couplet scans up to its swerve, and its first line rhymes with its own word and no other in
  the room, whichever the pronoun. The finale scans and rhymes for every pair of words, and as it's
  printed.
- The lines tighten and the evasions get more desperate at the right steps. Every evasion has words
  in it, and none of them rhymes with the word that it dodges.
- The hair in the picture rises at least every four steps until the 17th, and never falls. The
  disasters come in order of size.
- The verse suits "she" and "they" as well as "he". The test looks for a leftover "his" or the like,
  and for a verb that ends in s in the same sentence as "they". Another looks for a plural before
  "they" in a couplet, and allows the six that were kept. It knows those that end in s, and a short
  list of others such as "all".
- All that a game prints matches a plain model, for generated moves and for walks of up to 70 steps.
  It does for every run of up to four right guesses, spelled ones, wrong ones, hints, helps and
  arrow keys at a word, too, and for nine hints at every word. That covers what `help` shows, that
  nothing but a hint adds a letter, "missed" and "not tried", the evasions on the card, and whether
  a game with no points gets one.
- Moves, guesses, pronouns and titles are understood in either case, and with punctuation round
  them. The tests try every invisible character and every emoji picture as that punctuation, and a
  sample of the emoji that are made of several. NOTES.md gives the limits for titles and quotes.
- Every word can be guessed with spaces between its letters, and no such line is taken for a move.
- A pronoun in either form is kept out of either name, and any other answer is left whole.
- A seed repeats a route whoever is named, less any words in the names. Runs with no seed take
  different ones.

The tests hear by the hand-made lists in test/words/. A word that isn't listed fails to scan, but a
rhyme that isn't listed goes unheard in an evasion. A weak word such as "of" can't take the beat
from a stressed neighbour. A few dozen words such as "up" and "like" may fall on or off the beat,
and a line of nothing but strong words, such as "Knock, knock! Once more!", can be read either way.

Whether a clue is easy enough, or funny, was judged by reading it.

## Adding a word

Add it to src/things.stet, and the compiler will ask for its three couplets and its part in the
finale. The tests will then ask for its rhymes, and for the stress of each word that's new to them.
List its common rhymes too, and not just those that you used.
