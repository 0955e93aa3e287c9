# Help doesn't count, and nor does a guess or a hint before the first step, so there's no card.
$ rhyme --seed 3
THE RHYME BUILDS UP

Who is wearing the socks? (Just a name, or as in "Ada, she".)
>
And which unsuspecting relative is at the far end of the room?
>

      ___     Nigel stands at the edge of the carpet, in new wool socks.
     (-_-)    Aunt Maud suspects nothing.
    (_| |_)

Press Enter to take a step, or type "reach" to put out a finger.
> vicar
Press Enter to take a step, or type "reach" to put out a finger.
> hint
Press Enter to take a step, or type "reach" to put out a finger.
> help
Press Enter to take a step, or type "reach" to put out a finger.
>
  He smelled a sermon, shuffled quicker,
  and only just got round the... local branch of the Church of England.

      _,_     One of Nigel's hairs takes an interest.
     (._.)    Aunt Maud turns a page.
    (_| |_) *

Know the missing word? Type it, or ask for a "hint".
> help
Press Enter to take a step, or type "reach" to put out a finger.
Know the missing word? Type it, or ask for a "hint".
> ...
Press Enter to take a step, or type "reach" to put out a finger.
Know the missing word? Type it, or ask for a "hint".
> reach
  Nigel takes aim at Aunt Maud's nose.

  ZAP!

  Then he put out a finger, as if for a lark,
  and there hopped from that innocent nose a small spark,
  and the spark shot off sideways and went for the VICAR,
  who said something unholy and started to flicker,
  and the vicar, still blessing things, fell on the tray,
  and the tea left its cups and went all the one way:
      over Aunt Maud.

  "Sorry," said Nigel. "It's the socks."

