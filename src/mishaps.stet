// What each thing does in the finale, at a gallop: four beats to a line, three syllables apart.
part of finale

// `reaction` rhymes with the thing, and follows the line in which it's hit. `attack` begins the
// next line, and leaves room for "the" and any other thing. Neither may name a second thing, or the
// words would come out of order.
data Mishap { reaction: Text, attack: Text }

fn Mishap.new(reaction: Str, attack: Str) -> Mishap { Mishap { reaction, attack } }

table mishap(thing: Thing) -> Mishap {
  :cat     => Mishap(
    "who inflated to twice its own volume and spat,",
    "and the cat, on all cylinders, flew at",
  )
  :lamp    => Mishap(
    "which lit up like a liner and blew its last amp,",
    "and the lamp toppled over and walloped",
  )
  :vicar   => Mishap(
    "who said something unholy and started to flicker,",
    "and the vicar, still blessing things, fell on",
  )
  :clock   => Mishap(
    "which struck seventy-seven and died of the shock,",
    "and the clock, having run out of time, hit",
  )
  :chair   => Mishap(
    "which reared up on two legs and took off through the air,",
    "and the chair did a cartwheel and flattened",
  )
  :dog     => Mishap(
    "who was dreaming of rabbits and leapt like a frog,",
    "and the dog, only wanting to help, fetched",
  )
  :cake    => Mishap(
    "which erupted, and left a small strawberry lake,",
    "and the cake, with its cherry in front, hit",
  )
  :parrot  => Mishap(
    "who repeated a word it had learned in a garret,",
    "and the parrot, now bald as an egg, hit",
  )
  :kettle  => Mishap(
    "which let out a top C and a hail of hot metal,",
    "and the kettle, at full head of steam, rammed",
  )
  :door    => Mishap(
    "which came clean off its hinges and surfed on the floor,",
    "and the door, without knocking, barged into",
  )
  :bell    => Mishap(
    "which announced to the county that all was not well,",
    "and the bell, with a ding and a dong, hit",
  )
  :broom   => Mishap(
    "which remembered its youth and flew twice round the room,",
    "and the broom, in a sweeping attack, hit",
  )
  :mouse   => Mishap(
    "who let out the most terrible roar in the house,",
    "and the mouse, who had had quite enough, bit",
  )
  :fish    => Mishap(
    "who had always liked flying, and now got its wish,",
    "and the fish, with a slap you could frame, hit",
  )
  :custard => Mishap(
    "which rose up in a wave with the force it had mustered,",
    "and the custard, skin first, went all over",
  )
  :table   => Mishap(
    "which got down on all fours and tripped over a cable,",
    "and the table stampeded and trampled",
  )
  :phone   => Mishap(
    "which rang up the Prime Minister, all on its own,",
    "and the phone, on the end of its cord, lashed",
  )
  :drum    => Mishap(
    "with a boom that turned half of the neighbourhood numb,",
    "and the drum, which was now on a roll, hit",
  )
  :spoon   => Mishap(
    "which flipped peas at a speed that endangered the moon,",
    "and the spoon, having caused quite a stir, hit",
  )
  :fiddle  => Mishap(
    "which played half of a hornpipe and split down the middle,",
    "and the fiddle let fly with its bow at",
  )
  :baby    => Mishap(
    "who thought this was the best day so far (and it may be),",
    "and the baby, delighted, threw up on",
  )
  :plumber => Mishap(
    "who said parts for all this would be here by next summer,",
    "and the plumber, at double-time rates, hit",
  )
  :cheese  => Mishap(
    "which released a green fog that brought flies to their knees,",
    "and the cheese, which was runny, ran into",
  )
  :book    => Mishap(
    "which let slip who had done it (the wife and the cook),",
    "and the book, in a twist near the end, hit",
  )
  :goose   => Mishap(
    "who had waited for years for a decent excuse,",
    "and the goose, with a honk of pure joy, mugged",
  )
  :flute   => Mishap(
    "which gave one long, appalled, irreversible toot,",
    "and the flute, like a javelin, made for",
  )
  :bust    => Mishap(
    "which at once lost its nose and its look of disgust,",
    "and the bust, being legless, crashed into",
  )
  :fern    => Mishap(
    "which had done nothing wrong, and proceeded to burn,",
    "and the fern, with its pot close behind, hit",
  )
  :candle  => Mishap(
    "which flared up at both ends like a newspaper scandal,",
    "and the candle, a comet of wax, hit",
  )
  :nun     => Mishap(
    "who broke thirty years' silence to say it was fun,",
    "and the nun, out of habit, fell over",
  )
  :soup    => Mishap(
    "which went up in a geyser and looped a full loop,",
    "and the soup, with its croutons, rained down on",
  )
  :wig     => Mishap(
    "which stood up on its ringlets and danced a small jig,",
    "and the wig, gone quite feral, went after",
  )
}
