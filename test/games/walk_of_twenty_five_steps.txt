# A long walk reaches the highest hair, the most yelps and the biggest disaster. A title counts with
# no space after its full stop, and a name gets a capital at the start of a line.
$ rhyme --seed 14
THE RHYME BUILDS UP

Who is wearing the socks? (Just a name, or as in "Ada, she".)
> Mrs.Pym
And which unsuspecting relative is at the far end of the room?
> the lodger

      ___     Mrs.Pym stands at the edge of the carpet, in new wool socks.
     (-_-)    The lodger suspects nothing.
    (_| |_)

Press Enter to take a step, or type "reach" to put out a finger.
>
  A single ding would break the spell.
  She did not ring the dinner... announcement.

      _,_     One of Mrs.Pym's hairs takes an interest.
     (._.)    The lodger turns a page.
    (_| |_) *

Know the missing word? Type it, or ask for a "hint".
>
  She ducked a shade, and got a cramp,
  but did not touch the standard... source of illumination.

      _,_     It wakes the hair next to it.
     (._.)    The lodger considers seven across.
    (_| |_) * *

>
  A full tureen! She looped the loop
  to miss a quart of oxtail... beverage with things in it.

      ,,,     Mrs.Pym's fringe begins to lift.
     (._.)    The lodger selects a biscuit.
    (_| |_) * * *

>
  A whiff of Stilton reached her knees.
  She held her nose, and passed the... elderly milk.

      ,,,     Mrs.Pym's parting has parted.
     (._.)    The lodger hums something from an operetta.
    (_| |_) * * * *

Press Enter to take a step, or type "reach" to put out a finger.
>
  It bristled in the gloom.
  She swept right past the... um, the long-handled moustache.

      ,|,     A tuft stands up, as if to make a speech.
     (o_o)    The lodger thinks it may be going to thunder.
    (_| |_) * * * * *

>
  It squawked behind the claret.
  "Hello!" remarked the... um, the feathered tape recorder.

      ,|,     The rest of the hair rises to applaud.
     (o_o)    The lodger remarks on how peaceful it is.
    (_| |_) * * * * * *

>
  It struck, and what a shock:
  eleven, by the... um, by the thing with views on lateness.

      |||     Mrs.Pym's eyebrows are thinking of joining in.
     (o_o)    The lodger wonders if somebody is frying something.
    (_| |_) * * * * * * *

>
  It took all day to bake.
  Her cuff just cleared the... er, the bread with ambitions.

      |||     Mrs.Pym is two inches taller, all of it hair.
     (o_o)    The lodger picks up a pair of steel knitting needles.
    (_| |_) * * * * * * * *

Press Enter to take a step, or type "reach" to put out a finger.
>
  Sweet sauce! Not mustard!
  A jug of... HOT YELLOW REGRET!

     \ | /
     \\|//    Mrs.Pym could be mistaken for a dandelion.
     (O_O)    The lodger pours a very full cup of tea.
    (_| |_) * * * * * * * * *

>
  Don't sit! Beware!
  It's Grandpa's... FOUR-LEGGED LAP!

     \ | /
     \\|//    Each hair is now as far as it can get from the others.
     (O_O)    The lodger blames the radio.
    (_| |_) * * * * * * * * * *

>
  A plinth! Such dust!
  It's Caesar's... HEAD AND SHOULDERS!

     \ | /
     \\|//    Mrs.Pym's hair has started to hum.
     (O_O)    The lodger puts both feet in a nice bowl of water.
    (_| |_) * * * * * * * * * * *

>
  Meow! It spat!
  Look out! The... SMALL FURIOUS TIGER!

     \ | /
     \\|//    Mrs.Pym's hair is picking up the shipping forecast.
     (O_O)    The lodger pencils in "unforeseen" for nine down.
    (_| |_) * * * * * * * * * * * *

Press Enter to take a step, or type "reach" to put out a finger.
>
  A leak! All summer!
  Don't call the... MERCY! DUKE OF PIPES!

    \ \|/ /
    \\\|///   A passing balloon has attached itself.
     (O~O)    The lodger has never liked surprises.
    (_| |_) * * * * * * * * * * * * *

>
  Hot wax! No handle!
  Blow out the... NO! BURNING CRAYON!

    \ \|/ /
    \\\|///   Mrs.Pym's hair is dusting the ceiling.
     (O~O)    The lodger smooths out some tinfoil to use again.
    (_| |_) * * * * * * * * * * * * * *

>
  A trill! A toot!
  Don't blow the... ARGH! STICK WITH HOLES IN!

    \ \|/ /
    \\\|///   Every compass in the street points at Mrs.Pym.
     (O~O)    The lodger is glad that the light has improved.
    (_| |_) * * * * * * * * * * * * * * *

>
  Knock, knock! Once more!
  Don't slam the... NOT YET! RECTANGLE OF LEAVING!

    \ \|/ /
    \\\|///   Mrs.Pym's hair has a faint blue halo.
     (O~O)    The lodger dozes off, nose foremost.
    (_| |_) * * * * * * * * * * * * * * * *

Press Enter to take a step, or type "reach" to put out a finger.
>
  Fake hair! Too big!
  The judge's... HELP! MERCY! SCALP COSY!

    \  |  /
    \ \|/ /
    \\\|///   Mrs.Pym's hair has been noticed upstairs.
    =(@o@)=   The lodger suspects nothing.
    (_| |_) * * * * * * * * * * * * * * * * *

>
  Amen! Go quicker!
  Good Lord! The... NNGH! NO! AREA MANAGER FOR GOD!

    \  |  /
    \ \|/ /
    \\\|///   Mrs.Pym's hair has weather of its own.
    =(@o@)=   The lodger turns a page.
    (_| |_) * * * * * * * * * * * * * * * * * *

>
  Four legs! A cable!
  The kitchen... WAIT! ARGH! FLOOR ON STILTS!

    \  |  /
    \ \|/ /
    \\\|///   Moths are arriving from other counties.
    =(@o@)=   The lodger considers seven across.
    (_| |_) * * * * * * * * * * * * * * * * * * *

>
  A fin! A swish!
  Don't fry the... MERCY! NOT YET! UNDERWATER PERSON!

    \  |  /
    \ \|/ /
    \\\|///   Aircraft are being sent round Mrs.Pym's hair.
    =(@o@)=   The lodger selects a biscuit.
    (_| |_) * * * * * * * * * * * * * * * * * * * *

Press Enter to take a step, or type "reach" to put out a finger.
>
  Two sticks! A thumb!
  Don't beat the... NO! HELP! MERCY! MUSICAL BUCKET!

    \  |  /
    \ \|/ /
    \\\|///   The electricity board would like to make an offer.
    =(@o@)=   The lodger hums something from an operetta.
    (_| |_) * * * * * * * * * * * * * * * * * * * * *

>
  Honk, honk! It's loose!
  It's Mother... ARGH! NNGH! NO! LONG ANGRY PILLOW!

    \  |  /
    \ \|/ /
    \\\|///   The northern lights have come south for a look.
    =(@o@)=   The lodger thinks it may be going to thunder.
    (_| |_) * * * * * * * * * * * * * * * * * * * * * *

>
  Ring, ring! That tone!
  Hang up the... NOT YET! WAIT! ARGH! EAR APPLIANCE!

    \  |  /
    \ \|/ /
    \\\|///   Physicists have asked Mrs.Pym to stand still.
    =(@o@)=   The lodger remarks on how peaceful it is.
    (_| |_) * * * * * * * * * * * * * * * * * * * * * * *

>
  It squeaks! This house
  has got a... HELP! MERCY! NOT YET! SKIRTING-BOARD TENANT!

    \  |  /
    \ \|/ /
    \\\|///   Mrs.Pym's hair can be seen from space.
    =(@o@)=   The lodger wonders if somebody is frying something.
    (_| |_) * * * * * * * * * * * * * * * * * * * * * * * *

Press Enter to take a step, or type "reach" to put out a finger.
>
  Knife, fork, and soon
  the wooden... NNGH! NO! HELP! MERCY! PORRIDGE SHOVEL!

    \  |  /
    \ \|/ /
    \\\|///   Mrs.Pym's hair can be seen from space.
    =(@o@)=   The lodger picks up a pair of steel knitting needles.
    (_| |_) * * * * * * * * * * * * * * * * * * * * * * * * *

  Mrs.Pym takes aim at the lodger's nose.

  ZZZZZZZZZZZZZZZZZZZZZZZZZAP!

  Then she put out a finger, and Belgium went dark,
  as that innocent nose met a mile of blue spark,
  and the spark shot off sideways and went for the BELL,
  which announced to the county that all was not well,
  and the bell, with a ding and a dong, hit the LAMP,
  which lit up like a liner and blew its last amp,
  and the lamp toppled over and walloped the SOUP,
  which went up in a geyser and looped a full loop,
  and the soup, with its croutons, rained down on the CHEESE,
  which released a green fog that brought flies to their knees,
  and the cheese, which was runny, ran into the BROOM,
  which remembered its youth and flew twice round the room,
  and the broom, in a sweeping attack, hit the PARROT,
  who repeated a word it had learned in a garret,
  and the parrot, now bald as an egg, hit the CLOCK,
  which struck seventy-seven and died of the shock,
  and the clock, having run out of time, hit the CAKE,
  which erupted, and left a small strawberry lake,
  and the cake, with its cherry in front, hit the CUSTARD,
  which rose up in a wave with the force it had mustered,
  and the custard, skin first, went all over the CHAIR,
  which reared up on two legs and took off through the air,
  and the chair did a cartwheel and flattened the BUST,
  which at once lost its nose and its look of disgust,
  and the bust, being legless, crashed into the CAT,
  who inflated to twice its own volume and spat,
  and the cat, on all cylinders, flew at the PLUMBER,
  who said parts for all this would be here by next summer,
  and the plumber, at double-time rates, hit the CANDLE,
  which flared up at both ends like a newspaper scandal,
  and the candle, a comet of wax, hit the FLUTE,
  which gave one long, appalled, irreversible toot,
  and the flute, like a javelin, made for the DOOR,
  which came clean off its hinges and surfed on the floor,
  and the door, without knocking, barged into the WIG,
  which stood up on its ringlets and danced a small jig,
  and the wig, gone quite feral, went after the VICAR,
  who said something unholy and started to flicker,
  and the vicar, still blessing things, fell on the TABLE,
  which got down on all fours and tripped over a cable,
  and the table stampeded and trampled the FISH,
  who had always liked flying, and now got its wish,
  and the fish, with a slap you could frame, hit the DRUM,
  with a boom that turned half of the neighbourhood numb,
  and the drum, which was now on a roll, hit the GOOSE,
  who had waited for years for a decent excuse,
  and the goose, with a honk of pure joy, mugged the PHONE,
  which rang up the Prime Minister, all on its own,
  and the phone, on the end of its cord, lashed the MOUSE,
  who let out the most terrible roar in the house,
  and the mouse, who had had quite enough, bit the SPOON,
  which flipped peas at a speed that endangered the moon,
  and the spoon, having caused quite a stir, hit the grid,
  and whatever a grid shouldn't do, the grid did,
  and the trains all ran backward, the pylons all bowed,
  and the county went up in a lavender cloud,
  and the poles swapped their places, the compasses spun,
  and a fuse that was nobody's blew in the sun,
  and the moon, which had watched from a sensible height,
  wobbled once, wobbled twice, and dropped out of the night
      onto the lodger.

  "Sorry," said Mrs.Pym, in a small voice. "You did knit them."

