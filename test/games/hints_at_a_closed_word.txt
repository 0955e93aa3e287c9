# Once a word's tries are used up, a hint shows no more of it.
$ rhyme --seed 0
THE RHYME BUILDS UP

Who is wearing the socks? (Just a name, or as in "Ada, she".)
> Tom, he
And which unsuspecting relative is at the far end of the room?
>

      ___     Tom stands at the edge of the carpet, in new wool socks.
     (-_-)    Aunt Maud suspects nothing.
    (_| |_)

Press Enter to take a step, or type "reach" to put out a finger.
>
  A full tureen! He looped the loop
  to miss a quart of oxtail... beverage with things in it.

      _,_     One of Tom's hairs takes an interest.
     (._.)    Aunt Maud turns a page.
    (_| |_) *

Know the missing word? Type it, or ask for a "hint".
> hint
It goes: s _ _ _
> hint
It goes: s o _ _
> stew
Not that. Two tries left.
> broth
Not that. One try left.
> gravy
Not that. It will come out in the end.
> hint
Press Enter to take a step, or type "reach" to put out a finger.
> hint
Press Enter to take a step, or type "reach" to put out a finger.
>
  It stirred the tea all afternoon.
  He did not stir the silver... bowl on a stalk.

      _,_     It wakes the hair next to it.
     (._.)    Aunt Maud considers seven across.
    (_| |_) * *

> hint
It goes: s _ _ _ _
> hint
It goes: s p _ _ _
> quit
