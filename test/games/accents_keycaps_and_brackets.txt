# An accent is part of its word, a keycap on a digit is a word, and a plural is wrong even if it's
# spelled out. With no slash, a pronoun that has brackets after it stays in the name.
$ rhyme --seed 11
THE RHYME BUILDS UP

Who is wearing the socks? (Just a name, or as in "Ada, she".)
> Ada (she (mostly))
And which unsuspecting relative is at the far end of the room?
> Gran

      ___     Ada (she (mostly)) stands at the edge of the carpet, in new wool socks.
     (-_-)    Gran suspects nothing.
    (_| |_)

Press Enter to take a step, or type "reach" to put out a finger.
>
  A whiff of Stilton reached their knees.
  They held their nose, and passed the... elderly milk.

      _,_     One of Ada (she (mostly))'s hairs takes an interest.
     (._.)    Gran turns a page.
    (_| |_) *

Know the missing word? Type it, or ask for a "hint".
> cheese\u{301}
Not that. Two tries left.
> cheese 1\u{fe0f}\u{20e3}
Not that. One try left.
> c h e e s e s
Not that. It will come out in the end.
> reach
  Ada (she (mostly)) takes aim at Gran's nose.

  ZAP!

  Then they put out a finger, as if for a lark,
  and there hopped from that innocent nose a small spark,
  and the spark shot off sideways and went for the CHEESE,
  which released a green fog that brought flies to their knees,
  and the cheese, which was runny, ran into the tray,
  and the tea left its cups and went all the one way:
      over Gran.

  "Sorry," said Ada (she (mostly)). "It's the socks."

  1. CHEESE, missed: elderly milk.
  Ada (she (mostly)) scores 0 out of 3.

