# A line that begins with a move is that move, even if it ends with the open word.
$ rhyme --seed 11
THE RHYME BUILDS UP

Who is wearing the socks? (Just a name, or as in "Ada, she".)
> Sam
And which unsuspecting relative is at the far end of the room?
>

      ___     Sam stands at the edge of the carpet, in new wool socks.
     (-_-)    Aunt Maud suspects nothing.
    (_| |_)

Press Enter to take a step, or type "reach" to put out a finger.
>
  A whiff of Stilton reached their knees.
  They held their nose, and passed the... elderly milk.

      _,_     One of Sam's hairs takes an interest.
     (._.)    Aunt Maud turns a page.
    (_| |_) *

Know the missing word? Type it, or ask for a "hint".
> step on the cheese
  They longed to sit, but did not dare,
  and tiptoed round the rocking... apparatus for sitting.

      _,_     It wakes the hair next to it.
     (._.)    Aunt Maud considers seven across.
    (_| |_) * *

> touch the chair
  Sam takes aim at Aunt Maud's nose.

  ZZAP!

  Then they put out a finger, as if for a lark,
  and there hopped from that innocent nose a small spark,
  and the spark shot off sideways and went for the CHEESE,
  which released a green fog that brought flies to their knees,
  and the cheese, which was runny, ran into the CHAIR,
  which reared up on two legs and took off through the air,
  and the chair did a cartwheel and flattened the tray,
  and the tea left its cups and went all the one way:
      over Aunt Maud.

  "Sorry," said Sam. "It's the socks."

