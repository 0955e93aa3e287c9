# Names that leave only one word to dodge are asked for again.
$ rhyme --seed 3
THE RHYME BUILDS UP

Who is wearing the socks? (Just a name, or as in "Ada, she".)
> lamp vicar clock chair dog cake parrot kettle door bell broom mouse fish custard table phone drum spoon fiddle baby plumber cheese book goose flute bust fern candle nun soup wig
And which unsuspecting relative is at the far end of the room?
>
Those names give away nearly every rhyme in the room. Try shorter ones.
Who is wearing the socks? (Just a name, or as in "Ada, she".)
> Ada
And which unsuspecting relative is at the far end of the room?
> Gran

      ___     Ada stands at the edge of the carpet, in new wool socks.
     (-_-)    Gran suspects nothing.
    (_| |_)

Press Enter to take a step, or type "reach" to put out a finger.
>
  They smelled a sermon, shuffled quicker,
  and only just got round the... local branch of the Church of England.

      _,_     One of Ada's hairs takes an interest.
     (._.)    Gran turns a page.
    (_| |_) *

Know the missing word? Type it, or ask for a "hint".
> reach
  Ada takes aim at Gran's nose.

  ZAP!

  Then they put out a finger, as if for a lark,
  and there hopped from that innocent nose a small spark,
  and the spark shot off sideways and went for the VICAR,
  who said something unholy and started to flicker,
  and the vicar, still blessing things, fell on the tray,
  and the tea left its cups and went all the one way:
      over Gran.

  "Sorry," said Ada. "It's the socks."

