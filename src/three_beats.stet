// The couplets for the middle of a walk: three beats to a line, and the evasions are flustered.
part of couplets

table three_beats(thing: Thing) -> Couplet {
  :cat     =>
    Couplet("It purred. Its fur lay flat.", "He all but stroked the", "er, the mewing department.")
  :lamp    =>
    Couplet("A bulb! His palms grew damp.", "He nearly lit the", "the, um, the upright brightness.")
  :vicar   => Couplet(
    "A hymn! The air grew thicker.",
    `"More tea?" enquired the`,
    "er, the Sunday gentleman.",
  )
  :clock   => Couplet(
    "It struck, and what a shock:",
    "eleven, by the",
    "um, by the thing with views on lateness.",
  )
  :chair   => Couplet("A cushion! Sit? Not there!", "He shunned the easy", "er, the bottom shelf.")
  :dog     => Couplet("A bark! A tail, agog!", "He hurdled half the", "the, um, the fetching creature.")
  :cake    => Couplet(
    "It took all day to bake.",
    "His cuff just cleared the",
    "er, the bread with ambitions.",
  )
  :parrot  => Couplet(
    "It squawked behind the claret.",
    `"Hello!" remarked the`,
    "um, the feathered tape recorder.",
  )
  :kettle  => Couplet(
    "The steam refused to settle.",
    "He dodged the boiling",
    "er, the thing that Polly put on.",
  )
  :door    => Couplet(
    "A knob! A latch! What's more,",
    "a knocker on the",
    "the, um, the wall that comes and goes.",
  )
  :bell    =>
    Couplet("A clapper rose and fell.", "He all but rang the", "er, the upside-down noise cup.")
  :broom   => Couplet(
    "It bristled in the gloom.",
    "He swept right past the",
    "um, the long-handled moustache.",
  )
  :mouse   =>
    Couplet("A squeak ran through the house,", "as quiet as a", "as a, er, very short librarian.")
  :fish    => Couplet(
    "It swam around its dish.",
    "He nearly poached the",
    "er, the thing that goes with chips.",
  )
  :custard => Couplet(
    "The rhubarb had him flustered,",
    "all drowned in lumpy",
    "um, in lumpy yellow weather.",
  )
  :table   => Couplet("Four legs. A trailing cable.", "He missed the coffee", "er, the coffee altar.")
  :phone   =>
    Couplet("It rang. He gave a groan,", "and did not get the", "um, the banana full of voices.")
  :drum    => Couplet(
    "A snare! His hands went numb.",
    "He must not bang the",
    "er, the barrel with a headache.",
  )
  :spoon   => Couplet(
    "A knife! A fork! And soon,",
    "he feared, would come the",
    "um, the other one. The bald fork.",
  )
  :fiddle  =>
    Couplet("Who scrapes a jig? A riddle!", "He played no second", "er, no second shrunken cello.")
  :baby    => Couplet("A rattle. Teething, maybe.", "He must not wake the", "um, the trainee adult.")
  :plumber =>
    Couplet("The tap had dripped all summer,", "and here, at last, the", "er, the drain dentist.")
  :cheese  => Couplet(
    "A Cheddar-scented breeze!",
    "He skipped the crumbly",
    "um, the solid part of the cow juice.",
  )
  :book    => Couplet("Its final chapter shook.", "He did not read the", "er, the film, but slower.")
  :goose   =>
    Couplet("It hissed. He begged a truce,", "and nearly cooked his", "um, his Christmas poultry.")
  :flute   =>
    Couplet("It gave a silver toot,", "like Mozart's Magic", "er, like Mozart's Magic Tube.")
  :bust    =>
    Couplet("A plinth. A head. Some dust.", "He missed the marble", "um, the start of a statue.")
  :fern    => Couplet(
    "A frond! He made a turn,",
    "and ducked beneath the",
    "er, the shrub with the feathers.",
  )
  :candle  =>
    Couplet("A wick! A flame! A scandal!", "He nearly snuffed the", "um, the very slow firework.")
  :nun     => Couplet(
    "The convent's missing one.",
    "He dodged the praying",
    "er, the Sister. Nobody's in particular.",
  )
  :soup    => Couplet("A ladle! With a swoop", "he cleared the chicken", "um, the chicken bathwater.")
  :wig     =>
    Couplet("False fringe, a size too big!", "He nearly flipped his", "er, his understudy hair.")
}
