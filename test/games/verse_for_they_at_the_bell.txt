# It's Sam who doesn't ring the bell, and not those who would hear it.
$ rhyme --seed 14
THE RHYME BUILDS UP

Who is wearing the socks? (Just a name, or as in "Ada, she".)
> Sam
And which unsuspecting relative is at the far end of the room?
> Gran

      ___     Sam stands at the edge of the carpet, in new wool socks.
     (-_-)    Gran suspects nothing.
    (_| |_)

Press Enter to take a step, or type "reach" to put out a finger.
>
  A single ding would break the spell.
  They did not ring the dinner... announcement.

      _,_     One of Sam's hairs takes an interest.
     (._.)    Gran turns a page.
    (_| |_) *

Know the missing word? Type it, or ask for a "hint".
> b e l l
Yes! But don't say it. 3 points.
> reach
  Sam takes aim at Gran's nose.

  ZAP!

  Then they put out a finger, as if for a lark,
  and there hopped from that innocent nose a small spark,
  and the spark shot off sideways and went for the BELL,
  which announced to the county that all was not well,
  and the bell, with a ding and a dong, hit the tray,
  and the tea left its cups and went all the one way:
      over Gran.

  "Sorry," said Sam. "It's the socks."

  1. BELL, 3 points: announcement.
  Sam scores 3 out of 3.

