# The plainest game: two steps with no guesses, and a finale in which one word hits the other.
$ rhyme --seed 3
THE RHYME BUILDS UP

Who is wearing the socks? (Just a name, or as in "Ada, she".)
> Ada, she
And which unsuspecting relative is at the far end of the room?
> Uncle Ted

      ___     Ada stands at the edge of the carpet, in new wool socks.
     (-_-)    Uncle Ted suspects nothing.
    (_| |_)

Press Enter to take a step, or type "reach" to put out a finger.
>
  She smelled a sermon, shuffled quicker,
  and only just got round the... local branch of the Church of England.

      _,_     One of Ada's hairs takes an interest.
     (._.)    Uncle Ted turns a page.
    (_| |_) *

Know the missing word? Type it, or ask for a "hint".
>
  A bowl of bubbles gave a swish.
  She veered, for fear she'd fry the... small wet lodger.

      _,_     It wakes the hair next to it.
     (._.)    Uncle Ted considers seven across.
    (_| |_) * *

> reach
  Ada takes aim at Uncle Ted's nose.

  ZZAP!

  Then she put out a finger, as if for a lark,
  and there hopped from that innocent nose a small spark,
  and the spark shot off sideways and went for the VICAR,
  who said something unholy and started to flicker,
  and the vicar, still blessing things, fell on the FISH,
  who had always liked flying, and now got its wish,
  and the fish, with a slap you could frame, hit the tray,
  and the tea left its cups and went all the one way:
      over Uncle Ted.

  "Sorry," said Ada. "It's the socks."

