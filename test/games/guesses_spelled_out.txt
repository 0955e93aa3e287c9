# Two or more single letters are a guess at what they spell, even if the first is a move.
$ rhyme --seed 0
THE RHYME BUILDS UP

Who is wearing the socks? (Just a name, or as in "Ada, she".)
> Sam
And which unsuspecting relative is at the far end of the room?
> Gran

      ___     Sam stands at the edge of the carpet, in new wool socks.
     (-_-)    Gran suspects nothing.
    (_| |_)

Press Enter to take a step, or type "reach" to put out a finger.
>
  A full tureen! They looped the loop
  to miss a quart of oxtail... beverage with things in it.

      _,_     One of Sam's hairs takes an interest.
     (._.)    Gran turns a page.
    (_| |_) *

Know the missing word? Type it, or ask for a "hint".
> hint
It goes: s _ _ _
> hint
It goes: s o _ _
> hint
It goes: s o u _
> s o u _
Not that. Two tries left.
> s o u p
Yes! But don't say it. 1 point.
> s o u p
Press Enter to take a step, or type "reach" to put out a finger.
> s
  It stirred the tea all afternoon.
  They did not stir the silver... bowl on a stalk.

      _,_     It wakes the hair next to it.
     (._.)    Gran considers seven across.
    (_| |_) * *

> r a t
Not that. Two tries left.
> S P O O N !
Yes! But don't say it. 2 points.
> s please
  The icing gave a little shake.
  They curved around the birthday... arrangement of flour.

      ,,,     Sam's fringe begins to lift.
     (._.)    Gran selects a biscuit.
    (_| |_) * * *

> reach
  Sam takes aim at Gran's nose.

  ZZZAP!

  Then they put out a finger, as if for a lark,
  and there hopped from that innocent nose a small spark,
  and the spark shot off sideways and went for the SOUP,
  which went up in a geyser and looped a full loop,
  and the soup, with its croutons, rained down on the SPOON,
  which flipped peas at a speed that endangered the moon,
  and the spoon, having caused quite a stir, hit the CAKE,
  which erupted, and left a small strawberry lake,
  and the cake, with its cherry in front, hit the tray,
  and the tea left its cups and went all the one way:
      over Gran.

  "Sorry," said Sam. "It's the socks."

  1. SOUP, 1 point: beverage with things in it.
  2. SPOON, 2 points: bowl on a stalk.
  3. CAKE, not tried: arrangement of flour.
  Sam scores 3 out of 9.

