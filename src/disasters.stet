// How the finale begins and ends, which depends on the size of the charge.
part of finale

data Disaster {
  // A couplet that ends on the spark.
  opening: List<Text>,
  // What the last thing hits. It's never one of the room's own things.
  last_straw: Text,
  // A line that rhymes with `last_straw`, and then whole couplets.
  aftermath: List<Text>,
  // The sentence ends on the name, which can't be made to scan and so has a line to itself.
  landing: Text,
  apology: Text,
}

table disaster(charge: Size) -> Disaster {
  0..=4  => spilt_tea
  5..=8  => fallen_ceiling
  9..=16 => fallen_house
  else   => fallen_moon
}

const spilt_tea = Disaster {
  opening: [
    "Then he put out a finger, as if for a lark,",
    "and there hopped from that innocent nose a small spark,",
  ],
  last_straw: "tray",
  aftermath: ["and the tea left its cups and went all the one way:"],
  landing: "over RELATIVE",
  apology: `"Sorry," said WEARER. "It's the socks."`,
}

const fallen_ceiling = Disaster {
  opening: [
    "Then he put out a finger, and, crack, in an arc,",
    "from that innocent nose sprang a sizeable spark,",
  ],
  last_straw: "wall",
  aftermath: [
    "which leaned over, considered, and lay in the hall,",
    "and the ceiling, now having no reason to stay,",
    "came to rest in one piece, like a very large tray,",
  ],
  landing: "on RELATIVE",
  apology: `"Sorry," said WEARER. "Did you feel that too?"`,
}

const fallen_house = Disaster {
  opening: [
    "Then he put out a finger, the windows went dark,",
    "and that innocent nose met a ten-foot-long spark,",
  ],
  last_straw: "main",
  aftermath: [
    "and the gas met the water and roared up the drain,",
    "and the roof left the building and toured round the town,",
    "and the whole of upstairs, with the bath, clattered down,",
    "and the bricks and the beams and the slates and the soot",
    "made a heap, with a small muffled cough at its foot,",
  ],
  landing: "which was RELATIVE",
  apology: `"Sorry," said WEARER. "I only came in to say hello."`,
}

const fallen_moon = Disaster {
  opening: [
    "Then he put out a finger, and Belgium went dark,",
    "as that innocent nose met a mile of blue spark,",
  ],
  last_straw: "grid",
  aftermath: [
    "and whatever a grid shouldn't do, the grid did,",
    "and the trains all ran backward, the pylons all bowed,",
    "and the county went up in a lavender cloud,",
    "and the poles swapped their places, the compasses spun,",
    "and a fuse that was nobody's blew in the sun,",
    "and the moon, which had watched from a sensible height,",
    "wobbled once, wobbled twice, and dropped out of the night",
  ],
  landing: "onto RELATIVE",
  apology: `"Sorry," said WEARER, in a small voice. "You did knit them."`,
}

// With no charge there's no spark, and nothing for it to hit.
const fizzle: List<Text> = [
  "Then he put out a finger, with nothing in store,",
  "and it prodded, quite gently, a nose (nothing more)",
]

const fizzle_landing = "belonging to RELATIVE"
const fizzle_apology = `"Sorry," said WEARER. "I should have taken a run-up."`
