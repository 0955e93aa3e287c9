# Notes

## Open questions
- Should "Ada (she, her)" be understood? For now its pronoun is what follows the last comma, so the
  name is "Ada (she".
- Should seven more couplets be reworded, in which "they" could be taken for something else? For now
  they stay, as the ticket asked. Six have a plural, as in "A bowl of bubbles gave a swish. They
  veered", and are listed in src/couplets.tests. The other is "A knife! A fork! And soon, they
  feared".

## Rules that must always hold
1. I never see a dodged word before the spark, not even inside a longer word or a name.
2. The finale uses every word that I collected, in the order that I collected them, and each one
   hits the next.
3. Every step gives me one couplet and exactly one more crackle.
4. I can guess each word: it rhymes with the line before, and no other word in the room does.
5. Every couplet scans right up to the swerve, and the finale scans and rhymes in any order.
6. A longer walk earns me a bigger disaster, and its lines never get looser on the way.
7. The spark comes when I choose. No walk is too short or too long for it.
8. Every couplet swerves into something that doesn't rhyme with its word. As I go on, the evasions
   never calm down and the hair never falls.
9. The verse is good grammar whichever pronoun I give.
10. A pronoun that I give after the last comma, or in round brackets at the end, is never printed as
    part of a name.

## Other rules that a player would notice
- The room holds 32 words. None is dodged twice until all have been. Then the walk goes round again
  by the same route, and the finale uses a word as many times as it was dodged.
- From the 17th step the hair and the ending stay as they are, and only the chain grows. A long row
  of crackles is left to the terminal to wrap.
- A seed gives the same route whoever is named, less any words that are in the names.
- The end of the input counts as reaching out. If it comes before both names, the program just ends.
- Reaching out before any step gives a short verse and an apology, but no spark.
- Only the first word of a move counts. `step` and `s` also step, and `finger`, `touch` and `zap`
  also reach. Anything else brings back the controls, and is never repeated, since it may be a
  guess.
- Only the last pronoun is taken off, so "Ada, he (she)" is "she", and is called "Ada, he". All that
  follows a slash goes with the pronoun before it, as in "Ada (she/her, they/them)".
- Both answers are read in the same way. The relative's pronoun is taken off, and changes nothing
  else.
- If no name is left, the wearer is Nigel, who is "he" unless another pronoun was given, and the
  relative is Aunt Maud. Zero-width spaces don't make a name.
- A wearer with no pronoun is "they", unless the name begins with one of these titles. He: Mr, Sir,
  Lord, Uncle, Dad, Daddy, Father, Grandpa, Grandad, Granddad. She: Mrs, Ms, Miss, Lady, Aunt,
  Auntie, Aunty, Mum, Mummy, Mom, Mother, Gran, Granny, Grannie, Grandma, Nana.
- A move, a pronoun or a title counts in any case, and with any punctuation round it. Quotes round a
  name and its pronoun together are dropped.
- No couplet has a plural before "they" that could be taken for it, but for those in the question
  above.
- Names are kept out of the lines that have to scan. They're in the captions, the finale's last
  words and the apology.
- A name gets a capital at the start of a line. One that ends in a stop, such as "Tom Jr.", gets no
  full stop after it.
- A name contains a word whatever its case or width, and even with an accent on the last letter, so
  "Nuñez" leaves out the nun.
- If the names contain all of the words, or all but one, they're asked for again.
- Control characters in a name, and bytes that aren't UTF-8, are shown as U+FFFD.
