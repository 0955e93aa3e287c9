THE RHYME BUILDS UP

Who is wearing the socks? (Just a name, or as in "Ada, she".)
And which unsuspecting relative is at the far end of the room?

      ___     Tom stands at the edge of the carpet, in new wool socks.
     (-_-)    Aunt Maud suspects nothing.
    (_| |_)

Press Enter to take a step, or type "reach" to put out a finger.
  A full tureen! He looped the loop
  to miss a quart of oxtail... beverage with things in it.

      _,_     One of Tom's hairs takes an interest.
     (._.)    Aunt Maud turns a page.
    (_| |_) *

Know the missing word? Type it, or ask for a "hint".
It goes: s _ _ _
It goes: s o _ _
Not that. Two tries left.
Not that. One try left.
Not that. It will come out in the end.
Press Enter to take a step, or type "reach" to put out a finger.
Press Enter to take a step, or type "reach" to put out a finger.
  It stirred the tea all afternoon.
  He did not stir the silver... bowl on a stalk.

      _,_     It wakes the hair next to it.
     (._.)    Aunt Maud considers seven across.
    (_| |_) * *

It goes: s _ _ _ _
It goes: s p _ _ _
