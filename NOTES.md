# Notes

## Open questions
None.

## Rules that must always hold
1. I never see a dodged word before the spark, not even inside a longer word or a name.
2. The finale uses every word that I collected, in the order that I collected them, and each one
   hits the next.
3. Every step gives me one couplet and exactly one more crackle.
4. I can guess each word: it rhymes with the line before, and no other word in the room does.
5. Every couplet scans right up to the swerve, and the finale scans and rhymes in any order.
6. A longer walk earns me a bigger disaster, and its lines never get looser on the way.
7. The spark comes when I choose. No walk is too short or too long for it.
8. Every couplet swerves into something that doesn't rhyme with its word. As I go on, the evasions
   never calm down and the hair never falls.
9. The verse is good grammar whichever pronoun I give.
10. A pronoun that I give after the last comma, or in round brackets at the end, is never printed as
    part of a name.
11. Guesses and hints never change the couplets, the crackles or the finale.
12. No reply or hint shows me a dodged word before the spark.
13. Each step scores once at most. The card gives every step, in order, just the points that I was
    told, and its total is their sum.
14. A hint's letters are the open word's own, in their places, and a later hint at that step never
    shows fewer. Its last letter always stays blank.
15. However many hints I take, I keep my tries, and a right guess earns 1 point.
16. Round a guess, a move, a pronoun or a title, an invisible character or an emoji is read as a `!`
    would be, unless it's built on a digit or a letter.
17. The open word, typed with a space between its letters, is a right guess.
18. A line with an arrow key in it never changes my walk or my score.

## Other rules that a player would notice
- The room holds 32 words. None is dodged twice until all have been. Then the walk goes round again
  by the same route, and the finale uses a word as many times as it was dodged.
- From the 17th step the hair and the ending stay as they are, and only the chain grows. A long row
  of crackles is left to the terminal to wrap.
- A seed gives the same route whoever is named, less any words that are in the names.
- The end of the input counts as reaching out. If it comes before both names, the program just ends.
- Reaching out before any step gives a short verse and an apology, but no spark.
- Only the first word of a move counts. `step` and `s` also step, and `finger`, `touch` and `zap`
  also reach. `hint` and `help` are moves too. Any other line is a guess, and is never repeated.
- A line that begins with punctuation on its own isn't a move, so `- reach` and `... hint` are
  guesses.
- The invitation to guess follows the first step's picture, and no later one.
- Each step opens its word for three tries, afresh on each lap. It closes when it's guessed, when
  the tries are used up, or at the next step.
- A line of two or more words, each one letter from a to z, is one guess at what they spell, and
  never a move. Blanks are punctuation, so `s o u _` is "sou". `s _ _ _` has the one word `s`, so it
  takes a step.
- Any other guess is the line's last word, in any case and with any punctuation round it. Only the
  exact word is right. Only spaces divide words, so "the...lamp" is wrong.
- Symbols, whole emoji and invisible characters count as punctuation, which on its own isn't a word.
  The invisible ones are Unicode's "default ignorable" characters, so not control characters.
- An accent is part of its word. An emoji that's built on a digit or a letter, such as 1️⃣ or ℹ️, is a
  word. A symbol that only pictures one, such as 🅰️, 🆗 or 🔟, is punctuation.
- A right guess earns 3 points on the first try, 2 on the second and 1 on the third.
- A step's first hint shows the first letter and a blank for each other one, afresh on each lap.
  Each further hint fills in one more from the left, until only the last is blank, and then repeats
  that line. The letters are in lower case, with one space between each letter or blank and the
  next. A wrong guess or `help` in between changes none of them.
- With no word open, a guess or a hint brings back the controls, and counts for nothing. `help`, or
  a line of only punctuation, brings back the controls, and then the invitation if a word is open.
- Any line of the walk with an escape character (U+001B) is `help`, whatever else is on it. The two
  names aren't lines of the walk.
- If any guess or hint counted, a card follows the apology, with a row for each step and a score out
  of three for each. A word that wasn't got is "missed" if it had a guess or a hint, and otherwise
  "not tried". A row ends with its evasion as the walk printed it. Quitting prints no card.
- Only the last pronoun is taken off, so "Ada, he (she)" is "she", and is called "Ada, he". All that
  follows a slash goes with the pronoun before it, as in "Ada (she/her, they/them)".
- If the brackets that end an answer open with a pronoun and a slash, all that's in them goes with
  that pronoun, inner brackets too. "Ada (she (mostly))" has no slash, and is all name.
- Both answers are read in the same way. The relative's pronoun is taken off, and changes nothing
  else.
- If no name is left, the wearer is Nigel, who is "he" unless another pronoun was given, and the
  relative is Aunt Maud. Zero-width spaces don't make a name.
- A wearer with no pronoun is "they", unless the name begins with one of these titles. He: Mr, Sir,
  Lord, Uncle, Dad, Daddy, Father, Grandpa, Grandad, Granddad. She: Mrs, Ms, Miss, Lady, Aunt,
  Auntie, Aunty, Mum, Mummy, Mom, Mother, Gran, Granny, Grannie, Grandma, Nana.
- A move, a pronoun or a title counts in any case, and with any punctuation round it. But a title
  isn't seen after a full stop, or after punctuation on its own, so "...Mum" and "! Mum" are "they".
- Four pairs of quotes are dropped from round a name and its pronoun together: `"…"`, `'…'`, `“…”`
  and `‘…’`. Any other pair leaves its first half in the name, so `«Ada, she»` is called `«Ada`.
  Quotes that are placed otherwise can leave half a pair too: `"Ada," she` is called `"Ada`, and
  `"Big" Al (he/"they")` is called `Big" Al`.
- No couplet has a plural before "they" that could be taken for it, but for the six that are listed
  in src/couplets.tests, and "A knife! A fork! And soon, they feared". Those seven are kept. So are
  lists of single things, such as "A cot. A gurgle."
- Names are kept out of the lines that have to scan. They're in the captions, the finale's last
  words and the apology.
- A name gets a capital at the start of a line. One that ends in a stop, such as "Tom Jr.", gets no
  full stop after it.
- A name contains a word whatever its case or width, and even with an accent on the last letter, so
  "Nuñez" leaves out the nun. One that only looks like a word doesn't, such as "Cátia", or "cat"
  with a Cyrillic a.
- If the names contain all of the words, or all but one, they're asked for again.
- Control characters in a name, and bytes that aren't UTF-8, are shown as U+FFFD.
