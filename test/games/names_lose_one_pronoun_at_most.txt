# Brackets after a comma are only punctuation, and only the last pronoun is taken off a name.
$ rhyme --seed 11
THE RHYME BUILDS UP

Who is wearing the socks? (Just a name, or as in "Ada, she".)
> Ada, (she)
And which unsuspecting relative is at the far end of the room?
> Ted, he (she)

      ___     Ada stands at the edge of the carpet, in new wool socks.
     (-_-)    Ted, he suspects nothing.
    (_| |_)

Press Enter to take a step, or type "reach" to put out a finger.
>
  A whiff of Stilton reached her knees.
  She held her nose, and passed the... elderly milk.

      _,_     One of Ada's hairs takes an interest.
     (._.)    Ted, he turns a page.
    (_| |_) *

Know the missing word? Type it, or ask for a "hint".
> reach
  Ada takes aim at Ted, he's nose.

  ZAP!

  Then she put out a finger, as if for a lark,
  and there hopped from that innocent nose a small spark,
  and the spark shot off sideways and went for the CHEESE,
  which released a green fog that brought flies to their knees,
  and the cheese, which was runny, ran into the tray,
  and the tea left its cups and went all the one way:
      over Ted, he.

  "Sorry," said Ada. "It's the socks."

