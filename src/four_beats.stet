// The couplets that a walk begins with: four beats to a line, and the evasions are still polite.
part of couplets

table four_beats(thing: Thing) -> Couplet {
  :cat     =>
    Couplet("He slid one foot beyond the mat,", "and very nearly brushed the", "household mammal.")
  :lamp    => Couplet(
    "He ducked a shade, and got a cramp,",
    "but did not touch the standard",
    "source of illumination.",
  )
  :vicar   => Couplet(
    "He smelled a sermon, shuffled quicker,",
    "and only just got round the",
    "local branch of the Church of England.",
  )
  :clock   => Couplet(
    "A pendulum swung past his sock.",
    "He held his breath, and missed the",
    "cupboard where the time is kept.",
  )
  :chair   => Couplet(
    "He longed to sit, but did not dare,",
    "and tiptoed round the rocking",
    "apparatus for sitting.",
  )
  :dog     => Couplet(
    "A wagging heap lay like a log.",
    "He let it lie, that sleeping",
    "descendant of the wolf.",
  )
  :cake    => Couplet(
    "The icing gave a little shake.",
    "He curved around the birthday",
    "arrangement of flour.",
  )
  :parrot  => Couplet(
    "A Pretty Polly gnawed a carrot.",
    "He ducked, and did not wake the",
    "tropical eavesdropper.",
  )
  :kettle  => Couplet(
    "A whistle rose from steaming metal.",
    "He did not stop to fill the",
    "first stage of tea.",
  )
  :door    => Couplet(
    "A hinge creaked out across the floor.",
    "He shrank from knocking on the",
    "optional part of the wall.",
  )
  :bell    =>
    Couplet("A single ding would break the spell.", "He did not ring the dinner", "announcement.")
  :broom   => Couplet(
    "Its bristly head had brushed the room.",
    "He made a sweep around the",
    "witch's bicycle.",
  )
  :mouse   => Couplet(
    "A squeak! The smallest in the house!",
    "He raised his heel, and spared the",
    "junior rodent.",
  )
  :fish    => Couplet(
    "A bowl of bubbles gave a swish.",
    "He veered, for fear he'd fry the",
    "small wet lodger.",
  )
  :custard => Couplet(
    "A jug of something, gold as mustard:",
    "he missed the crumble and the",
    "pudding lubricant.",
  )
  :table   => Couplet("As thin as anyone is able,", "he sidled round the dining", "plateau.")
  :phone   => Couplet(
    "It rang and rang, a plaintive tone.",
    "He did not dare pick up the",
    "long-distance talking equipment.",
  )
  :drum    => Couplet(
    "A rat-a-tat? He tucked his thumb",
    "well in, and did not beat the",
    "hollow end of the orchestra.",
  )
  :spoon   =>
    Couplet("It stirred the tea all afternoon.", "He did not stir the silver", "bowl on a stalk.")
  :fiddle  => Couplet("A bow, four strings, a narrow middle:", "he passed, as fit as any", "violin.")
  :baby    => Couplet(
    "A cot. A gurgle. Sleeping? Maybe.",
    "He tiptoed past the newborn",
    "member of the public.",
  )
  :plumber => Couplet(
    "Beneath the sink since early summer,",
    "with wrench in hand, there lay the",
    "independent water consultant.",
  )
  :cheese  => Couplet(
    "A whiff of Stilton reached his knees.",
    "He held his nose, and passed the",
    "elderly milk.",
  )
  :book    => Couplet(
    "At Chapter Nine he dared not look,",
    "nor turn one page of Father's",
    "bound collection of sentences.",
  )
  :goose   =>
    Couplet("A honk! Some fool had let it loose.", "He took a gander at the", "extended duck.")
  :flute   =>
    Couplet("A silver pipe lay long and mute.", "He blew no note upon the", "sideways whistle.")
  :bust    => Couplet("A marble Homer, grey with dust:", "he did not nudge the poet's", "top fifth.")
  :fern    =>
    Couplet("He met a frond at every turn,", "and shimmied past the potted", "prehistoric salad.")
  :candle  => Couplet(
    "The wick was more than wool could handle.",
    "He swung out wide around the",
    "column of lit wax.",
  )
  :nun     => Couplet(
    "A wimple! But he must not run.",
    "He bowed, and inched around the",
    "woman of regular habits.",
  )
  :soup    => Couplet(
    "A full tureen! He looped the loop",
    "to miss a quart of oxtail",
    "beverage with things in it.",
  )
  :wig     => Couplet(
    "The judge had left it, curled and big.",
    "He did not lift the powdered",
    "deputy hairstyle.",
  )
}
