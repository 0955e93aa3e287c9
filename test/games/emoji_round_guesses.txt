# Emoji and invisible characters round a guess or a move are punctuation, and on their own are help.
$ rhyme --seed 11
THE RHYME BUILDS UP

Who is wearing the socks? (Just a name, or as in "Ada, she".)
> Sam
And which unsuspecting relative is at the far end of the room?
> Gran

      ___     Sam stands at the edge of the carpet, in new wool socks.
     (-_-)    Gran suspects nothing.
    (_| |_)

Press Enter to take a step, or type "reach" to put out a finger.
>
  A whiff of Stilton reached their knees.
  They held their nose, and passed the... elderly milk.

      _,_     One of Sam's hairs takes an interest.
     (._.)    Gran turns a page.
    (_| |_) *

Know the missing word? Type it, or ask for a "hint".
> cheese ❤\u{fe0f}
Yes! But don't say it. 3 points.
>
  They longed to sit, but did not dare,
  and tiptoed round the rocking... apparatus for sitting.

      _,_     It wakes the hair next to it.
     (._.)    Gran considers seven across.
    (_| |_) * *

> 🤷\u{200d}♀\u{fe0f}
Press Enter to take a step, or type "reach" to put out a finger.
Know the missing word? Type it, or ask for a "hint".
> hint‼\u{fe0f}
It goes: c _ _ _ _
> chair\u{200b}
Yes! But don't say it. 1 point.
>
  A hinge creaked out across the floor.
  They shrank from knocking on the... optional part of the wall.

      ,,,     Sam's fringe begins to lift.
     (._.)    Gran selects a biscuit.
    (_| |_) * * *

> \u{200e}door👨\u{200d}🍳
Yes! But don't say it. 3 points.
> zap⚡\u{fe0f}
  Sam takes aim at Gran's nose.

  ZZZAP!

  Then they put out a finger, as if for a lark,
  and there hopped from that innocent nose a small spark,
  and the spark shot off sideways and went for the CHEESE,
  which released a green fog that brought flies to their knees,
  and the cheese, which was runny, ran into the CHAIR,
  which reared up on two legs and took off through the air,
  and the chair did a cartwheel and flattened the DOOR,
  which came clean off its hinges and surfed on the floor,
  and the door, without knocking, barged into the tray,
  and the tea left its cups and went all the one way:
      over Gran.

  "Sorry," said Sam. "It's the socks."

  1. CHEESE, 3 points: elderly milk.
  2. CHAIR, 1 point: apparatus for sitting.
  3. DOOR, 3 points: optional part of the wall.
  Sam scores 7 out of 9.

