# An emoji doesn't hide a title, and an invisible character doesn't hide a pronoun.
$ rhyme --seed 11
THE RHYME BUILDS UP

Who is wearing the socks? (Just a name, or as in "Ada, she".)
> Mum❤\u{fe0f}
And which unsuspecting relative is at the far end of the room?
> Ted (he)\u{200b}

      ___     Mum❤️ stands at the edge of the carpet, in new wool socks.
     (-_-)    Ted suspects nothing.
    (_| |_)

Press Enter to take a step, or type "reach" to put out a finger.
>
  A whiff of Stilton reached her knees.
  She held her nose, and passed the... elderly milk.

      _,_     One of Mum❤️'s hairs takes an interest.
     (._.)    Ted turns a page.
    (_| |_) *

Know the missing word? Type it, or ask for a "hint".
> reach
  Mum❤️ takes aim at Ted's nose.

  ZAP!

  Then she put out a finger, as if for a lark,
  and there hopped from that innocent nose a small spark,
  and the spark shot off sideways and went for the CHEESE,
  which released a green fog that brought flies to their knees,
  and the cheese, which was runny, ran into the tray,
  and the tea left its cups and went all the one way:
      over Ted.

  "Sorry," said Mum❤️. "It's the socks."

