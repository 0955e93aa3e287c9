# Notes

## Open questions
None.

## Rules that must always hold
1. I never see a dodged word before the spark, not even inside a longer word, a name, a reply or a
   hint. So a hint's last letter always stays blank.
2. The finale uses every word that I collected, in the order that I collected them, and each one
   hits the next.
3. Every step gives me one couplet and exactly one more crackle.
4. I can guess each word: it rhymes with the line before, and no other word in the room does.
5. Every couplet scans right up to the swerve, and swerves into something that doesn't rhyme with
   its word. The finale scans and rhymes in any order.
6. A longer walk earns me a bigger disaster. On the way the lines never get looser, the evasions
   never calm down and the hair never falls.
7. The spark comes when I choose. No walk is too short or too long for it.
8. The verse is good grammar whichever pronoun I give.
9. A pronoun that I give after the last comma, or in round brackets at the end, is never printed as
   part of a name.
10. Guesses and hints never change the couplets, the crackles or the finale.
11. Each step scores once at most. The card gives every step, in order, just the points that I was
    told, and its total is their sum.
12. A hint's letters are the open word's own, in their places, and a later hint at that step never
    shows fewer. However many I take, I keep my tries, and a right guess earns 1 point.
13. Round a guess, a move, a pronoun or a title, an invisible character or an emoji is read as a `!`
    would be, unless it's built on a digit or a letter.
14. The open word, typed with a space between its letters, is a right guess.
15. A line with an arrow key in it never changes my walk or my score.

## Other rules that a player would notice

### The walk
- The room holds 32 words. After the last, the walk goes round again by the same route. A word's
  tries and hints then start afresh, and the finale uses it as many times as it was dodged.
- A seed gives the same route whoever is named, less any words that are in the names.
- From the 17th step the hair and the ending stay as they are, and only the chain grows. A long row
  of crackles is left to the terminal to wrap.
- The end of the input counts as reaching out. If it comes before both names, the program just ends.
- Reaching out before any step gives a short verse and an apology, but no spark.
- No couplet has a plural before "they" that could be taken for it, but for the six that are listed
  in src/couplets.tests, and "A knife! A fork! And soon, they feared". A list of single things, such
  as "A cot. A gurgle.", isn't a plural.

### Moves and guesses
- `step` and `s` also step, and `finger`, `touch` and `zap` also reach.
- A line that begins with punctuation on its own isn't a move, so `- reach` and `... hint` are
  guesses.
- Only spaces divide words, so "the...lamp" is wrong. An accent is part of its word.
- Symbols, whole emoji and invisible characters count as punctuation, which on its own isn't a word.
  The invisible ones are Unicode's "default ignorable" characters, so not control characters. 1️⃣ and
  ℹ️ are built on a digit or a letter, and are words. 🅰️, 🆗 and 🔟 only picture one, and aren't.
- A line spells a word if it has two or more words, and each is one letter from a to z. Blanks are
  punctuation, so `s o u _` is "sou". `s _ _ _` has the one word `s`, so it takes a step.
- Any line of the walk with an escape character (U+001B) is taken to have an arrow key in it. The
  two names aren't lines of the walk.

### Replies and the card
- The invitation to guess follows the first step's picture, and no later one. `help` brings back the
  controls, and then the invitation if a word is open.
- A guess is never repeated back. With no word open, a guess or a hint brings back the controls, and
  counts for nothing.
- A hint is in lower case, with one space between each letter or blank and the next. Once only the
  last is blank, further hints repeat that line. A wrong guess or `help` in between changes no hint.
- On the card, a word that wasn't got is "missed" if it had a guess or a hint, and otherwise "not
  tried". A row ends with its evasion as the walk printed it. The score is out of 3 for each step.

### Reading a name
- Both answers are read in the same way. The relative's pronoun is taken off, and changes nothing
  else.
- Only the last pronoun is taken off, so "Ada, he (she)" is "she", and is called "Ada, he".
- All that follows a slash goes with the pronoun before it, as in "Ada (she/her, they/them)". In the
  brackets that end an answer, so do inner brackets, as in "Ada (she/her (mostly))".
  "Ada (she (mostly))" has no slash, and is all name.
- A pronoun with no name goes to Nigel or Aunt Maud. Nigel is "he" unless another pronoun was given.
  Zero-width spaces don't make a name.
- These are the titles. He: Mr, Sir, Lord, Uncle, Dad, Daddy, Father, Grandpa, Grandad, Granddad.
  She: Mrs, Ms, Miss, Lady, Aunt, Auntie, Aunty, Mum, Mummy, Mom, Mother, Gran, Granny, Grannie,
  Grandma, Nana.
- A pronoun or a title counts in any case, and with any punctuation round it. But a title isn't seen
  after a full stop, or after punctuation on its own, so "...Mum" and "! Mum" are "they".
- Four pairs of quotes are dropped from round a name and its pronoun together: `"…"`, `'…'`, `“…”`
  and `‘…’`. Any other pair leaves its first half in the name, so `«Ada, she»` is called `«Ada`.
  Quotes that are placed otherwise can leave half a pair too: `"Ada," she` is called `"Ada`, and
  `"Big" Al (he/"they")` is called `Big" Al`.
- A name contains a word whatever its case or width, and even with an accent on the last letter, so
  "Nuñez" leaves out the nun. One that only looks like a word doesn't, such as "Cátia", or "cat"
  with a Cyrillic a.
- If the names contain all of the words, or all but one, they're asked for again.

### Printing a name
- Names are kept out of the lines that have to scan. They're in the captions, the finale's last
  words and the apology.
- A name gets a capital at the start of a line. One that ends in a stop, such as "Tom Jr.", gets no
  full stop after it.
- Control characters in a name, and bytes that aren't UTF-8, are shown as U+FFFD.
