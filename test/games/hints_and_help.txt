# A hint leaves the word worth 1 point, and help costs nothing. The end of the input reaches out.
$ rhyme --seed 7
THE RHYME BUILDS UP

Who is wearing the socks? (Just a name, or as in "Ada, she".)
> the lodger
And which unsuspecting relative is at the far end of the room?
>

      ___     The lodger stands at the edge of the carpet, in new wool socks.
     (-_-)    Aunt Maud suspects nothing.
    (_| |_)

Press Enter to take a step, or type "reach" to put out a finger.
>
  A cot. A gurgle. Sleeping? Maybe.
  They tiptoed past the newborn... member of the public.

      _,_     One of the lodger's hairs takes an interest.
     (._.)    Aunt Maud turns a page.
    (_| |_) *

Know the missing word? Type it, or ask for a "hint".
> Hint, please
It goes: b _ _ _
> hint
It goes: b a _ _
> help
Press Enter to take a step, or type "reach" to put out a finger.
Know the missing word? Type it, or ask for a "hint".
> ???
Press Enter to take a step, or type "reach" to put out a finger.
Know the missing word? Type it, or ask for a "hint".
> baby
Yes! But don't say it. 1 point.
>
  The judge had left it, curled and big.
  They did not lift the powdered... deputy hairstyle.

      _,_     It wakes the hair next to it.
     (._.)    Aunt Maud considers seven across.
    (_| |_) * *

> hat
Not that. Two tries left.
> hint
It goes: w _ _
> cap
Not that. One try left.
> wig
Yes! But don't say it. 1 point.
  The lodger takes aim at Aunt Maud's nose.

  ZZAP!

  Then they put out a finger, as if for a lark,
  and there hopped from that innocent nose a small spark,
  and the spark shot off sideways and went for the BABY,
  who thought this was the best day so far (and it may be),
  and the baby, delighted, threw up on the WIG,
  which stood up on its ringlets and danced a small jig,
  and the wig, gone quite feral, went after the tray,
  and the tea left its cups and went all the one way:
      over Aunt Maud.

  "Sorry," said the lodger. "It's the socks."

  1. BABY, 1 point: member of the public.
  2. WIG, 1 point: deputy hairstyle.
  The lodger scores 2 out of 6.

