# Each row of the card ends with its evasion as the walk printed it, however desperate that was.
$ rhyme --seed 0
THE RHYME BUILDS UP

Who is wearing the socks? (Just a name, or as in "Ada, she".)
> Ada (she)
And which unsuspecting relative is at the far end of the room?
> Gran

      ___     Ada stands at the edge of the carpet, in new wool socks.
     (-_-)    Gran suspects nothing.
    (_| |_)

Press Enter to take a step, or type "reach" to put out a finger.
>
  A full tureen! She looped the loop
  to miss a quart of oxtail... beverage with things in it.

      _,_     One of Ada's hairs takes an interest.
     (._.)    Gran turns a page.
    (_| |_) *

Know the missing word? Type it, or ask for a "hint".
>
  It stirred the tea all afternoon.
  She did not stir the silver... bowl on a stalk.

      _,_     It wakes the hair next to it.
     (._.)    Gran considers seven across.
    (_| |_) * *

>
  The icing gave a little shake.
  She curved around the birthday... arrangement of flour.

      ,,,     Ada's fringe begins to lift.
     (._.)    Gran selects a biscuit.
    (_| |_) * * *

>
  A rat-a-tat? She tucked her thumb
  well in, and did not beat the... hollow end of the orchestra.

      ,,,     Ada's parting has parted.
     (._.)    Gran hums something from an operetta.
    (_| |_) * * * *

Press Enter to take a step, or type "reach" to put out a finger.
>
  A cushion! Sit? Not there!
  She shunned the easy... er, the bottom shelf.

      ,|,     A tuft stands up, as if to make a speech.
     (o_o)    Gran thinks it may be going to thunder.
    (_| |_) * * * * *

>
  A knob! A latch! What's more,
  a knocker on the... the, um, the wall that comes and goes.

      ,|,     The rest of the hair rises to applaud.
     (o_o)    Gran remarks on how peaceful it is.
    (_| |_) * * * * * *

>
  The rhubarb had her flustered,
  all drowned in lumpy... um, in lumpy yellow weather.

      |||     Ada's eyebrows are thinking of joining in.
     (o_o)    Gran wonders if somebody is frying something.
    (_| |_) * * * * * * *

>
  It hissed. She begged a truce,
  and nearly cooked her... um, her Christmas poultry.

      |||     Ada is two inches taller, all of it hair.
     (o_o)    Gran picks up a pair of steel knitting needles.
    (_| |_) * * * * * * * *

Press Enter to take a step, or type "reach" to put out a finger.
> goose
Yes! But don't say it. 3 points.
>
  A trill! A toot!
  Don't blow the... STICK WITH HOLES IN!

     \ | /
     \\|//    Ada could be mistaken for a dandelion.
     (O_O)    Gran pours a very full cup of tea.
    (_| |_) * * * * * * * * *

>
  Four legs! A cable!
  The kitchen... FLOOR ON STILTS!

     \ | /
     \\|//    Each hair is now as far as it can get from the others.
     (O_O)    Gran blames the radio.
    (_| |_) * * * * * * * * * *

>
  Ring, ring! That tone!
  Hang up the... EAR APPLIANCE!

     \ | /
     \\|//    Ada's hair has started to hum.
     (O_O)    Gran puts both feet in a nice bowl of water.
    (_| |_) * * * * * * * * * * *

>
  A wimple! Run!
  A flying... HOLY PENGUIN!

     \ | /
     \\|//    Ada's hair is picking up the shipping forecast.
     (O_O)    Gran pencils in "unforeseen" for nine down.
    (_| |_) * * * * * * * * * * * *

Press Enter to take a step, or type "reach" to put out a finger.
>
  Meow! It spat!
  Look out! The... MERCY! SMALL FURIOUS TIGER!

    \ \|/ /
    \\\|///   A passing balloon has attached itself.
     (O~O)    Gran has never liked surprises.
    (_| |_) * * * * * * * * * * * * *

> tiger
Not that. Two tries left.
> reach
  Ada takes aim at Gran's nose.

  ZZZZZZZZZZZZZAP!

  Then she put out a finger, the windows went dark,
  and that innocent nose met a ten-foot-long spark,
  and the spark shot off sideways and went for the SOUP,
  which went up in a geyser and looped a full loop,
  and the soup, with its croutons, rained down on the SPOON,
  which flipped peas at a speed that endangered the moon,
  and the spoon, having caused quite a stir, hit the CAKE,
  which erupted, and left a small strawberry lake,
  and the cake, with its cherry in front, hit the DRUM,
  with a boom that turned half of the neighbourhood numb,
  and the drum, which was now on a roll, hit the CHAIR,
  which reared up on two legs and took off through the air,
  and the chair did a cartwheel and flattened the DOOR,
  which came clean off its hinges and surfed on the floor,
  and the door, without knocking, barged into the CUSTARD,
  which rose up in a wave with the force it had mustered,
  and the custard, skin first, went all over the GOOSE,
  who had waited for years for a decent excuse,
  and the goose, with a honk of pure joy, mugged the FLUTE,
  which gave one long, appalled, irreversible toot,
  and the flute, like a javelin, made for the TABLE,
  which got down on all fours and tripped over a cable,
  and the table stampeded and trampled the PHONE,
  which rang up the Prime Minister, all on its own,
  and the phone, on the end of its cord, lashed the NUN,
  who broke thirty years' silence to say it was fun,
  and the nun, out of habit, fell over the CAT,
  who inflated to twice its own volume and spat,
  and the cat, on all cylinders, flew at the main,
  and the gas met the water and roared up the drain,
  and the roof left the building and toured round the town,
  and the whole of upstairs, with the bath, clattered down,
  and the bricks and the beams and the slates and the soot
  made a heap, with a small muffled cough at its foot,
      which was Gran.

  "Sorry," said Ada. "I only came in to say hello."

  1. SOUP, not tried: beverage with things in it.
  2. SPOON, not tried: bowl on a stalk.
  3. CAKE, not tried: arrangement of flour.
  4. DRUM, not tried: hollow end of the orchestra.
  5. CHAIR, not tried: er, the bottom shelf.
  6. DOOR, not tried: the, um, the wall that comes and goes.
  7. CUSTARD, not tried: um, in lumpy yellow weather.
  8. GOOSE, 3 points: um, her Christmas poultry.
  9. FLUTE, not tried: STICK WITH HOLES IN!
  10. TABLE, not tried: FLOOR ON STILTS!
  11. PHONE, not tried: EAR APPLIANCE!
  12. NUN, not tried: HOLY PENGUIN!
  13. CAT, missed: MERCY! SMALL FURIOUS TIGER!
  Ada scores 3 out of 39.

