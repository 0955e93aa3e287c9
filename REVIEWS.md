# Reviews

## 2027-01-06, at 3cc2a0e

### What was tried
- The owner's cases, and 1,500 random games against a separate model of the replies, the hints and
  the total. They had up to 70 steps, every pronoun, and names with up to 30 of the words in them.
  All agreed, and no dodged word came before the spark.
- About 130 odd names and 50 odd guesses, seeds at and past their limits, Ctrl-D on a terminal, and
  the program piped into itself.
- 20,000 steps, a 20 MB name and a 100 MB guess. Each took under 3 seconds.
- Every couplet and every line of the finale, read for grammar and stray rhymes.

### Bugs
**1. Many common emoji make a right guess wrong, and cost a try.**

    printf 'Sam\nGran\n\ncheese ❤️\n' | tmp/main --seed 11

The heart is U+2764 U+FE0F, as an emoji keyboard types it. The reply should be "Yes! But don't say
it. 3 points.", since NOTES.md says "Symbols and emoji count as punctuation, which on its own isn't
a word". The program says "Not that. Two tries left.", and the card has "CHEESE, missed" and 0 out
of 3. It's the same with ☺️, ✔️, ‼️, 👨‍🍳 and 🤷‍♀️, though 🧀, 👍🏽 and 🤷 are fine.

Those emoji go wrong wherever else punctuation is allowed. In place of `cheese ❤️` above:
- `🤷‍♀️` alone should be a free `help`, as `🤷` is. It costs a try, and three of them close the word.
- `hint‼️` should give a hint, and `zap⚡️` (with U+FE0F) should reach out. Each costs a try instead.

And as the wearer's name:
- `Ada (she/her) 🏳️‍🌈` should be Ada and "she", as `Ada (she/her) 🌈` is, by rule 10 and since a pronoun
  counts "with any punctuation round it". The verse says "they", and a caption has "One of Ada
  (she/her) 🏳️‍🌈's hairs". `Ada, she ❤️` is read as all name too.
- `Mum❤️` should be "she", and is "they".

### For the owner to decide
These follow README.md and NOTES.md, but could hurt a player.
- Filling in a hint as it's shown loses the word. With seed 0, three hints give `s o u _`. Typing
  `s o u p` then takes a step, since `s` is a move, and the card has "SOUP, missed". The same goes
  for the spoon. Any other word that's typed so, such as `c h e e s e`, costs a try.
- A right word that isn't last on its line costs a try, as in `cheese, is it?` or `cheese :D`. So
  does `elderly...cheese`.
- `Ada (she, her)` is called "Ada (she" all through the game, and `Ada, she/her, they/them` is called
  "Ada, she/her". The first was settled by an earlier ticket.

The other gaps that are named did no harm: "Cátia", a Cyrillic "cat", `- reach`, the kept plurals
and the last letter of a hint, which is already an open question in NOTES.md.

### What's called proved
The claims on guesses and hints cover how one is scored, but not that the line typed is what gets
scored. In a scratch copy that added an "s" to every guess and took `help` for a hint, the claims of
both changed functions were still proved. README.md put only "picking the word out of the line" and
"reading the moves" down to tests. Its other proved rules match their claims.

## 2027-01-06, at d8f2898

A second look at the same code, where the first didn't look. Its emoji bug is still there. The
proofs weren't looked at again.

### What was tried
- About 80 names where two rules meet, such as brackets with a slash, or quotes with a nickname, and
  with other languages' quotes, spaces and direction marks. Names that leave two words, one and none.
- About 30 guesses with invisible characters, French spacing and editing keys.
- A terminal that's paused, resized or non-blocking, Ctrl-C, and Ctrl-D in the middle of a line.
  A line sent in pieces through a pipe, CRLF, a byte order mark, a full disk, and bad options.
- Names with 200,000 accents, brackets or commas. Each took under a second.
- The couplets as they're printed for "they", read for the plurals that the test can't see.

### Bugs
All four are small, and none touches the finale's chain or the score.

**1. In the bell's couplet, "they" reads as the people who might hear it.**

    printf 'Sam\nGran\n\n' | tmp/main --seed 14

      One ding, one dong, and all could tell.
      They did not ring the dinner... announcement.

"They" should only be Sam, but it follows "all", as if nobody had rung. NOTES.md says that no
couplet has a plural before "they" that could be taken for it, but for seven, and this isn't one of
them. The owner has called the same thing a fault in "Its pages stirred and shook". It needs no odd
input: with a plain name, about one walk in eight has the bell in its first four steps.

**2. A pronoun in brackets stays in the name if there are more brackets after its slash.**

    printf 'Ada (she/her (mostly))\nGran\n\n' | tmp/main --seed 11

She should be Ada and "she", by rule 10 and since "All that follows a slash goes with the pronoun
before it". `Ada, she/her (mostly)` and `Ada (she/her, mostly)` are both read so. The verse says
"they", and a caption has "One of Ada (she/her (mostly))'s hairs". The relative's name goes the same
way. `Ada (she/(they))` is "they" too, and ends with `"Sorry," said Ada (she/.`, though
`Ada, she/(they)` is Ada and "she".

**3. Some quotes leave half of their pair in the name.**

    printf '«Ada, she»\n„Ted, he“\n\n' | tmp/main --seed 11

This should give "Ada takes aim at Ted's nose", since "Quotes round a name and its pronoun together
are dropped". It gives "«Ada takes aim at „Ted's nose", and so on in every caption. `”Ada, she”` and
`"Ada, she”` keep their first quote too. Plain quotes can go wrong as well:
- `"Ada," she` should keep both quotes or neither, and is called `"Ada`.
- `"Big" Al, ("he")` and `"Big" Al (he/"they")` should be `"Big" Al`, and are called `Big" Al`.

**4. A title isn't seen after a full stop.**

    printf '...Mum\nTed\n\n' | tmp/main --seed 11

She should be "she", since a title counts "with any punctuation round it", and is "they". `…Mum`,
`Mum...` and `!Mum!` are all "she".

### For the owner to decide
- Arrow keys cost tries. After a `hint`, Up and Enter is a natural way to ask again, but the
  terminal sends `^[[A`, which is a wrong guess. Three of those close the word. A typo that's mended
  with the Left key is wrong too.
- An invisible character from pasted text makes a right guess wrong, as with `cheese` and then
  U+200B or U+200E. `Ada (she)` and then U+200B is all name, and "they". A direction mark in a Hebrew
  name is shown as U+FFFD. A name of just U+3164, U+2800 or a soft hyphen is kept, and looks blank.
- `Jo (my sister, she)` is called "Jo (my sister", and `Ada (7, she/her)` is called "Ada (7". That
  follows the last comma, but README.md's advice to use a slash doesn't help here.
- `🐱(she)` is called Nigel, though `🐱 (she)` and `🐱, she` keep their name.
- `quit` at either question is taken as a name. `exit` and `stop` in the walk cost a try.
- Four more couplets have a list before "they", like the knife and fork that was kept: "A cot. A
  gurgle.", "A bark! A tail, agog!", "A plinth. A head. Some dust." and "A wick! A flame! A scandal!"
