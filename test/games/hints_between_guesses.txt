# A wrong guess or help between two hints neither adds a letter nor takes one away.
$ rhyme --seed 3
THE RHYME BUILDS UP

Who is wearing the socks? (Just a name, or as in "Ada, she".)
> Ada, she
And which unsuspecting relative is at the far end of the room?
> Uncle Ted

      ___     Ada stands at the edge of the carpet, in new wool socks.
     (-_-)    Uncle Ted suspects nothing.
    (_| |_)

Press Enter to take a step, or type "reach" to put out a finger.
>
  She smelled a sermon, shuffled quicker,
  and only just got round the... local branch of the Church of England.

      _,_     One of Ada's hairs takes an interest.
     (._.)    Uncle Ted turns a page.
    (_| |_) *

Know the missing word? Type it, or ask for a "hint".
> hint
It goes: v _ _ _ _
> priest
Not that. Two tries left.
> HINT!
It goes: v i _ _ _
> help
Press Enter to take a step, or type "reach" to put out a finger.
Know the missing word? Type it, or ask for a "hint".
> ???
Press Enter to take a step, or type "reach" to put out a finger.
Know the missing word? Type it, or ask for a "hint".
> parson
Not that. One try left.
> Hint, please
It goes: v i c _ _
> vicar
Yes! But don't say it. 1 point.
> hint
Press Enter to take a step, or type "reach" to put out a finger.
>
  A bowl of bubbles gave a swish.
  She veered, for fear she'd fry the... small wet lodger.

      _,_     It wakes the hair next to it.
     (._.)    Uncle Ted considers seven across.
    (_| |_) * *

> hint
It goes: f _ _ _
> hint
It goes: f i _ _
> hint
It goes: f i s _
> reach
  Ada takes aim at Uncle Ted's nose.

  ZZAP!

  Then she put out a finger, as if for a lark,
  and there hopped from that innocent nose a small spark,
  and the spark shot off sideways and went for the VICAR,
  who said something unholy and started to flicker,
  and the vicar, still blessing things, fell on the FISH,
  who had always liked flying, and now got its wish,
  and the fish, with a slap you could frame, hit the tray,
  and the tea left its cups and went all the one way:
      over Uncle Ted.

  "Sorry," said Ada. "It's the socks."

  1. VICAR, 1 point: local branch of the Church of England.
  2. FISH, missed: small wet lodger.
  Ada scores 1 out of 6.

