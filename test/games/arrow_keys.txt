# A line with an arrow key in it is help, and is never a guess or a move.
$ rhyme --seed 11
THE RHYME BUILDS UP

Who is wearing the socks? (Just a name, or as in "Ada, she".)
> Sam
And which unsuspecting relative is at the far end of the room?
> Gran

      ___     Sam stands at the edge of the carpet, in new wool socks.
     (-_-)    Gran suspects nothing.
    (_| |_)

Press Enter to take a step, or type "reach" to put out a finger.
> \u{1b}[A
Press Enter to take a step, or type "reach" to put out a finger.
>
  A whiff of Stilton reached their knees.
  They held their nose, and passed the... elderly milk.

      _,_     One of Sam's hairs takes an interest.
     (._.)    Gran turns a page.
    (_| |_) *

Know the missing word? Type it, or ask for a "hint".
> hint
It goes: c _ _ _ _ _
> \u{1b}[A
Press Enter to take a step, or type "reach" to put out a finger.
Know the missing word? Type it, or ask for a "hint".
> \u{1b}[A
Press Enter to take a step, or type "reach" to put out a finger.
Know the missing word? Type it, or ask for a "hint".
> chese\u{1b}[D\u{1b}[De
Press Enter to take a step, or type "reach" to put out a finger.
Know the missing word? Type it, or ask for a "hint".
> reach \u{1b}[D
Press Enter to take a step, or type "reach" to put out a finger.
Know the missing word? Type it, or ask for a "hint".
> milk
Not that. Two tries left.
> cheese
Yes! But don't say it. 1 point.
> reach
  Sam takes aim at Gran's nose.

  ZAP!

  Then they put out a finger, as if for a lark,
  and there hopped from that innocent nose a small spark,
  and the spark shot off sideways and went for the CHEESE,
  which released a green fog that brought flies to their knees,
  and the cheese, which was runny, ran into the tray,
  and the tea left its cups and went all the one way:
      over Gran.

  "Sorry," said Sam. "It's the socks."

  1. CHEESE, 1 point: elderly milk.
  Sam scores 1 out of 3.

