# Reviews

## 2027-01-06, at 3cc2a0e

### What was tried
- The owner's cases, and 1,500 random games against a separate model of the replies, the hints and
  the total. They had up to 70 steps, every pronoun, and names with up to 30 of the words in them.
  All agreed, and no dodged word came before the spark.
- About 130 odd names and 50 odd guesses, seeds at and past their limits, Ctrl-D on a terminal, and
  the program piped into itself.
- 20,000 steps, a 20 MB name and a 100 MB guess. Each took under 3 seconds.
- Every couplet and every line of the finale, read for grammar and stray rhymes.

### Bugs
**1. Many common emoji make a right guess wrong, and cost a try.**

    printf 'Sam\nGran\n\ncheese ❤️\n' | tmp/main --seed 11

The heart is U+2764 U+FE0F, as an emoji keyboard types it. The reply should be "Yes! But don't say
it. 3 points.", since NOTES.md says "Symbols and emoji count as punctuation, which on its own isn't
a word". The program says "Not that. Two tries left.", and the card has "CHEESE, missed" and 0 out
of 3. It's the same with ☺️, ✔️, ‼️, 👨‍🍳 and 🤷‍♀️, though 🧀, 👍🏽 and 🤷 are fine.

Those emoji go wrong wherever else punctuation is allowed. In place of `cheese ❤️` above:
- `🤷‍♀️` alone should be a free `help`, as `🤷` is. It costs a try, and three of them close the word.
- `hint‼️` should give a hint, and `zap⚡️` (with U+FE0F) should reach out. Each costs a try instead.

And as the wearer's name:
- `Ada (she/her) 🏳️‍🌈` should be Ada and "she", as `Ada (she/her) 🌈` is, by rule 10 and since a pronoun
  counts "with any punctuation round it". The verse says "they", and a caption has "One of Ada
  (she/her) 🏳️‍🌈's hairs". `Ada, she ❤️` is read as all name too.
- `Mum❤️` should be "she", and is "they".

### For the owner to decide
These follow README.md and NOTES.md, but could hurt a player.
- Filling in a hint as it's shown loses the word. With seed 0, three hints give `s o u _`. Typing
  `s o u p` then takes a step, since `s` is a move, and the card has "SOUP, missed". The same goes
  for the spoon. Any other word that's typed so, such as `c h e e s e`, costs a try.
- A right word that isn't last on its line costs a try, as in `cheese, is it?` or `cheese :D`. So
  does `elderly...cheese`.
- `Ada (she, her)` is called "Ada (she" all through the game, and `Ada, she/her, they/them` is called
  "Ada, she/her". The first was settled by an earlier ticket.

The other gaps that are named did no harm: "Cátia", a Cyrillic "cat", `- reach`, the kept plurals
and the last letter of a hint, which is already an open question in NOTES.md.

### What's called proved
The claims on guesses and hints cover how one is scored, but not that the line typed is what gets
scored. In a scratch copy that added an "s" to every guess and took `help` for a hint, the claims of
both changed functions were still proved. README.md put only "picking the word out of the line" and
"reading the moves" down to tests. Its other proved rules match their claims.
