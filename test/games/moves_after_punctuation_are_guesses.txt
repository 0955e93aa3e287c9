# A line that begins with punctuation on its own is a guess, and not a move.
$ rhyme --seed 5
THE RHYME BUILDS UP

Who is wearing the socks? (Just a name, or as in "Ada, she".)
> Sam
And which unsuspecting relative is at the far end of the room?
> Gran

      ___     Sam stands at the edge of the carpet, in new wool socks.
     (-_-)    Gran suspects nothing.
    (_| |_)

Press Enter to take a step, or type "reach" to put out a finger.
>
  A wimple! But they must not run.
  They bowed, and inched around the... woman of regular habits.

      _,_     One of Sam's hairs takes an interest.
     (._.)    Gran turns a page.
    (_| |_) *

Know the missing word? Type it, or ask for a "hint".
>
  A honk! Some fool had let it loose.
  They took a gander at the... extended duck.

      _,_     It wakes the hair next to it.
     (._.)    Gran considers seven across.
    (_| |_) * *

> - reach
Not that. Two tries left.
> ... hint
Not that. One try left.
> hint
It goes: g _ _ _ _
> hint
It goes: g o _ _ _
> goose
Yes! But don't say it. 1 point.
> reach
  Sam takes aim at Gran's nose.

  ZZAP!

  Then they put out a finger, as if for a lark,
  and there hopped from that innocent nose a small spark,
  and the spark shot off sideways and went for the NUN,
  who broke thirty years' silence to say it was fun,
  and the nun, out of habit, fell over the GOOSE,
  who had waited for years for a decent excuse,
  and the goose, with a honk of pure joy, mugged the tray,
  and the tea left its cups and went all the one way:
      over Gran.

  "Sorry," said Sam. "It's the socks."

  1. NUN, not tried: woman of regular habits.
  2. GOOSE, 1 point: extended duck.
  Sam scores 1 out of 6.

