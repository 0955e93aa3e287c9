# The relative's name leaves only two words. Each has three fresh tries when it comes round again.
$ rhyme --seed 11
THE RHYME BUILDS UP

Who is wearing the socks? (Just a name, or as in "Ada, she".)
> Sam
And which unsuspecting relative is at the far end of the room?
> cat lamp vicar clock dog cake parrot kettle door bell broom mouse fish custard table phone drum spoon fiddle baby plumber book goose flute bust fern candle nun soup wig

      ___     Sam stands at the edge of the carpet, in new wool socks.
     (-_-)    Cat lamp vicar clock dog cake parrot kettle door bell broom mouse fish custard table phone drum spoon fiddle baby plumber book goose flute bust fern candle nun soup wig suspects nothing.
    (_| |_)

Press Enter to take a step, or type "reach" to put out a finger.
>
  A whiff of Stilton reached their knees.
  They held their nose, and passed the... elderly milk.

      _,_     One of Sam's hairs takes an interest.
     (._.)    Cat lamp vicar clock dog cake parrot kettle door bell broom mouse fish custard table phone drum spoon fiddle baby plumber book goose flute bust fern candle nun soup wig turns a page.
    (_| |_) *

Know the missing word? Type it, or ask for a "hint".
> hint
It goes: c _ _ _ _ _
> cheese
Yes! But don't say it. 1 point.
>
  They longed to sit, but did not dare,
  and tiptoed round the rocking... apparatus for sitting.

      _,_     It wakes the hair next to it.
     (._.)    Cat lamp vicar clock dog cake parrot kettle door bell broom mouse fish custard table phone drum spoon fiddle baby plumber book goose flute bust fern candle nun soup wig considers seven across.
    (_| |_) * *

> a
Not that. Two tries left.
> b
Not that. One try left.
> c
Not that. It will come out in the end.
>
  A whiff of Stilton reached their knees.
  They held their nose, and passed the... elderly milk.

      ,,,     Sam's fringe begins to lift.
     (._.)    Cat lamp vicar clock dog cake parrot kettle door bell broom mouse fish custard table phone drum spoon fiddle baby plumber book goose flute bust fern candle nun soup wig selects a biscuit.
    (_| |_) * * *

> cheese
Yes! But don't say it. 3 points.
>
  They longed to sit, but did not dare,
  and tiptoed round the rocking... apparatus for sitting.

      ,,,     Sam's parting has parted.
     (._.)    Cat lamp vicar clock dog cake parrot kettle door bell broom mouse fish custard table phone drum spoon fiddle baby plumber book goose flute bust fern candle nun soup wig hums something from an operetta.
    (_| |_) * * * *

Press Enter to take a step, or type "reach" to put out a finger.
> chair
Yes! But don't say it. 3 points.
> reach
  Sam takes aim at cat lamp vicar clock dog cake parrot kettle door bell broom mouse fish custard table phone drum spoon fiddle baby plumber book goose flute bust fern candle nun soup wig's nose.

  ZZZZAP!

  Then they put out a finger, as if for a lark,
  and there hopped from that innocent nose a small spark,
  and the spark shot off sideways and went for the CHEESE,
  which released a green fog that brought flies to their knees,
  and the cheese, which was runny, ran into the CHAIR,
  which reared up on two legs and took off through the air,
  and the chair did a cartwheel and flattened the CHEESE,
  which released a green fog that brought flies to their knees,
  and the cheese, which was runny, ran into the CHAIR,
  which reared up on two legs and took off through the air,
  and the chair did a cartwheel and flattened the tray,
  and the tea left its cups and went all the one way:
      over cat lamp vicar clock dog cake parrot kettle door bell broom mouse fish custard table phone drum spoon fiddle baby plumber book goose flute bust fern candle nun soup wig.

  "Sorry," said Sam. "It's the socks."

  1. CHEESE, 1 point: elderly milk.
  2. CHAIR, missed: apparatus for sitting.
  3. CHEESE, 3 points: elderly milk.
  4. CHAIR, 3 points: apparatus for sitting.
  Sam scores 7 out of 12.

