# The card has a word got on the first try, one got on the third, one missed and one not tried.
$ rhyme --seed 11
THE RHYME BUILDS UP

Who is wearing the socks? (Just a name, or as in "Ada, she".)
> Sam
And which unsuspecting relative is at the far end of the room?
> Gran

      ___     Sam stands at the edge of the carpet, in new wool socks.
     (-_-)    Gran suspects nothing.
    (_| |_)

Press Enter to take a step, or type "reach" to put out a finger.
>
  A whiff of Stilton reached their knees.
  They held their nose, and passed the... elderly milk.

      _,_     One of Sam's hairs takes an interest.
     (._.)    Gran turns a page.
    (_| |_) *

Know the missing word? Type it, or ask for a "hint".
> cheese
Yes! But don't say it. 3 points.
>
  They longed to sit, but did not dare,
  and tiptoed round the rocking... apparatus for sitting.

      _,_     It wakes the hair next to it.
     (._.)    Gran considers seven across.
    (_| |_) * *

> cheese
Not that. Two tries left.
> stool
Not that. One try left.
> Is it the CHAIR ?
Yes! But don't say it. 1 point.
>
  A hinge creaked out across the floor.
  They shrank from knocking on the... optional part of the wall.

      ,,,     Sam's fringe begins to lift.
     (._.)    Gran selects a biscuit.
    (_| |_) * * *

> hint
It goes: d _ _ _
>
  A pendulum swung past their sock.
  They held their breath, and missed the... cupboard where the time is kept.

      ,,,     Sam's parting has parted.
     (._.)    Gran hums something from an operetta.
    (_| |_) * * * *

Press Enter to take a step, or type "reach" to put out a finger.
> reach
  Sam takes aim at Gran's nose.

  ZZZZAP!

  Then they put out a finger, as if for a lark,
  and there hopped from that innocent nose a small spark,
  and the spark shot off sideways and went for the CHEESE,
  which released a green fog that brought flies to their knees,
  and the cheese, which was runny, ran into the CHAIR,
  which reared up on two legs and took off through the air,
  and the chair did a cartwheel and flattened the DOOR,
  which came clean off its hinges and surfed on the floor,
  and the door, without knocking, barged into the CLOCK,
  which struck seventy-seven and died of the shock,
  and the clock, having run out of time, hit the tray,
  and the tea left its cups and went all the one way:
      over Gran.

  "Sorry," said Sam. "It's the socks."

  1. CHEESE, 3 points: elderly milk.
  2. CHAIR, 1 point: apparatus for sitting.
  3. DOOR, missed: optional part of the wall.
  4. CLOCK, not tried: cupboard where the time is kept.
  Sam scores 4 out of 12.

