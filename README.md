# The Rhyme Builds Up

A comic verse generator. Someone shuffles across a carpet in wool socks, dodging every obvious
rhyme, until they all discharge at once.

    He slid one foot beyond the mat,
    and very nearly brushed the... household mammal.

        _,_     One of Nigel's hairs takes an interest.
       (._.)    Aunt Maud turns a page.
      (_| |_) *

## Playing

    stet build
    tmp/main

Name the sock wearer and a relative, or leave them blank for Nigel and Aunt Maud. The wearer can
have a pronoun, as in `Ada, she` or `Tom, he`. Then:

| Type | To |
|-|-|
| Enter | take a step, and store another word |
| `reach` or `r` | put out a finger, and let them all go |
| `quit` or `q` | leave with nothing said |

The lines tighten after four steps and again after eight. The disaster is of a new order after four,
eight and sixteen. Each run takes a different route, unless you give it a seed:

    printf 'Ada, she\nUncle Ted\n\n\nreach\n' | tmp/main --seed 3

## What's proved, and what's tested

Proved, for every walk:
- A step adds the word that it dodged to the end of the charge, and loses none.
- The finale has a couplet for each word in the charge, in that order. The spark hits the first
  word, and each of the others is hit by the one before. The wording of those lines is only tested.
- A longer walk has a longer finale.
- A word that was found in either name is never withheld. Finding it there is only tested.

Only tested:
- No dodged word is printed before the spark, even inside a longer word. The tests read every
  couplet and caption, and whole games.
- Every couplet scans up to its swerve, and its first line rhymes with its own word and no other in
  the room. The finale scans and rhymes for every pair of words. The tests hear by the hand-made
  lists in test/words/, and let most words of one syllable fall on or off the beat.
- What's printed matches the charge: a couplet and a crackle for each step, and then the finale.

Whether a clue is easy enough, or funny, was judged by reading it.

## Adding a word

Add it to src/things.stet, and the compiler will ask for its three couplets and its part in the
finale. The tests will then ask for its rhymes and stresses.
