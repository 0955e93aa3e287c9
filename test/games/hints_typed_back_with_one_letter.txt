# A first hint that's typed back has only one word, so "s _ _ _" takes a step, and "c _ _" is a
# wrong guess.
$ rhyme --seed 0
THE RHYME BUILDS UP

Who is wearing the socks? (Just a name, or as in "Ada, she".)
> Sam
And which unsuspecting relative is at the far end of the room?
> Gran

      ___     Sam stands at the edge of the carpet, in new wool socks.
     (-_-)    Gran suspects nothing.
    (_| |_)

Press Enter to take a step, or type "reach" to put out a finger.
>
  A full tureen! They looped the loop
  to miss a quart of oxtail... beverage with things in it.

      _,_     One of Sam's hairs takes an interest.
     (._.)    Gran turns a page.
    (_| |_) *

Know the missing word? Type it, or ask for a "hint".
> hint
It goes: s _ _ _
> s _ _ _
  It stirred the tea all afternoon.
  They did not stir the silver... bowl on a stalk.

      _,_     It wakes the hair next to it.
     (._.)    Gran considers seven across.
    (_| |_) * *

> hint
It goes: s _ _ _ _
> hint
It goes: s p _ _ _
> hint
It goes: s p o _ _
> c _ _
Not that. Two tries left.
> reach
  Sam takes aim at Gran's nose.

  ZZAP!

  Then they put out a finger, as if for a lark,
  and there hopped from that innocent nose a small spark,
  and the spark shot off sideways and went for the SOUP,
  which went up in a geyser and looped a full loop,
  and the soup, with its croutons, rained down on the SPOON,
  which flipped peas at a speed that endangered the moon,
  and the spoon, having caused quite a stir, hit the tray,
  and the tea left its cups and went all the one way:
      over Gran.

  "Sorry," said Sam. "It's the socks."

  1. SOUP, missed: beverage with things in it.
  2. SPOON, missed: bowl on a stalk.
  Sam scores 0 out of 6.

