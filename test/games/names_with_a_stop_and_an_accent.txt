# A name keeps its own full stop and gets no second, and quotes round a name and its pronoun are
# dropped. "Nuñez" leaves the nun out of the walk.
$ rhyme --seed 1
THE RHYME BUILDS UP

Who is wearing the socks? (Just a name, or as in "Ada, she".)
> Tom Jr.(he)
And which unsuspecting relative is at the far end of the room?
> “Nuñez (she)”

      ___     Tom Jr. stands at the edge of the carpet, in new wool socks.
     (-_-)    Nuñez suspects nothing.
    (_| |_)

Press Enter to take a step, or type "reach" to put out a finger.
>
  A honk! Some fool had let it loose.
  He took a gander at the... extended duck.

      _,_     One of Tom Jr.'s hairs takes an interest.
     (._.)    Nuñez turns a page.
    (_| |_) *

Know the missing word? Type it, or ask for a "hint".
>
  He met a frond at every turn,
  and shimmied past the potted... prehistoric salad.

      _,_     It wakes the hair next to it.
     (._.)    Nuñez considers seven across.
    (_| |_) * *

>
  A jug of something, gold as mustard:
  he missed the crumble and the... pudding lubricant.

      ,,,     Tom Jr.'s fringe begins to lift.
     (._.)    Nuñez selects a biscuit.
    (_| |_) * * *

>
  He longed to sit, but did not dare,
  and tiptoed round the rocking... apparatus for sitting.

      ,,,     Tom Jr.'s parting has parted.
     (._.)    Nuñez hums something from an operetta.
    (_| |_) * * * *

Press Enter to take a step, or type "reach" to put out a finger.
>
  A hymn! The air grew thicker.
  "More tea?" enquired the... er, the Sunday gentleman.

      ,|,     A tuft stands up, as if to make a speech.
     (o_o)    Nuñez thinks it may be going to thunder.
    (_| |_) * * * * *

> finger
  Tom Jr. takes aim at Nuñez's nose.

  ZZZZZAP!

  Then he put out a finger, and, crack, in an arc,
  from that innocent nose sprang a sizeable spark,
  and the spark shot off sideways and went for the GOOSE,
  who had waited for years for a decent excuse,
  and the goose, with a honk of pure joy, mugged the FERN,
  which had done nothing wrong, and proceeded to burn,
  and the fern, with its pot close behind, hit the CUSTARD,
  which rose up in a wave with the force it had mustered,
  and the custard, skin first, went all over the CHAIR,
  which reared up on two legs and took off through the air,
  and the chair did a cartwheel and flattened the VICAR,
  who said something unholy and started to flicker,
  and the vicar, still blessing things, fell on the wall,
  which leaned over, considered, and lay in the hall,
  and the ceiling, now having no reason to stay,
  came to rest in one piece, like a very large tray,
      on Nuñez.

  "Sorry," said Tom Jr. "Did you feel that too?"

