# Quitting prints no finale and no card, even with points to show.
$ rhyme --seed 11
THE RHYME BUILDS UP

Who is wearing the socks? (Just a name, or as in "Ada, she".)
> Sam
And which unsuspecting relative is at the far end of the room?
>

      ___     Sam stands at the edge of the carpet, in new wool socks.
     (-_-)    Aunt Maud suspects nothing.
    (_| |_)

Press Enter to take a step, or type "reach" to put out a finger.
>
  A whiff of Stilton reached their knees.
  They held their nose, and passed the... elderly milk.

      _,_     One of Sam's hairs takes an interest.
     (._.)    Aunt Maud turns a page.
    (_| |_) *

Know the missing word? Type it, or ask for a "hint".
> cheese
Yes! But don't say it. 3 points.
>
  They longed to sit, but did not dare,
  and tiptoed round the rocking... apparatus for sitting.

      _,_     It wakes the hair next to it.
     (._.)    Aunt Maud considers seven across.
    (_| |_) * *

> hint
It goes: c _ _ _ _
> quit
