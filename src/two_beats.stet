// The couplets for the rest of a walk: two beats to a line, and the evasions are shouted.
part of couplets

table two_beats(thing: Thing) -> Couplet {
  :cat     => Couplet("Meow! It spat!", "Look out! The", "SMALL FURIOUS TIGER!")
  :lamp    => Couplet("A bulb! One amp!", "Aladdin's", "SUNSHINE ON A STICK!")
  :vicar   => Couplet("Amen! Go quicker!", "Good Lord! The", "AREA MANAGER FOR GOD!")
  :clock   => Couplet("A tick! A tock!", "The cuckoo", "HOUR MACHINE!")
  :chair   => Couplet("Don't sit! Beware!", "It's Grandpa's", "FOUR-LEGGED LAP!")
  :dog     => Couplet("Woof, woof! Don't jog!", "Down, boy! Bad", "DISCOUNT WOLF!")
  :cake    => Couplet("It's iced! Don't break", "the wedding", "LOAF! THE WEDDING LOAF!")
  :parrot  => Couplet("A beak! A carrot!", "A squawk! The", "PIRATE'S SHOULDER CHICKEN!")
  :kettle  => Couplet("It boils! It's metal!", "It steams! The", "SCREAMING JUG!")
  :door    => Couplet("Knock, knock! Once more!", "Don't slam the", "RECTANGLE OF LEAVING!")
  :bell    => Couplet("Ding-dong! Oh, hell!", "Who rang the", "BRASS SKIRT OF DOOM!")
  :broom   => Couplet("It sweeps! It's doom!", "The witch's", "HAIRY STICK!")
  :mouse   => Couplet("It squeaks! This house", "has got a", "SKIRTING-BOARD TENANT!")
  :fish    => Couplet("A fin! A swish!", "Don't fry the", "UNDERWATER PERSON!")
  :custard => Couplet("Sweet sauce! Not mustard!", "A jug of", "HOT YELLOW REGRET!")
  :table   => Couplet("Four legs! A cable!", "The kitchen", "FLOOR ON STILTS!")
  :phone   => Couplet("Ring, ring! That tone!", "Hang up the", "EAR APPLIANCE!")
  :drum    => Couplet("Two sticks! A thumb!", "Don't beat the", "MUSICAL BUCKET!")
  :spoon   => Couplet("Knife, fork, and soon", "the wooden", "PORRIDGE SHOVEL!")
  :fiddle  => Couplet("Hey diddle diddle!", "Don't scrape the", "CHIN GUITAR!")
  :baby    => Couplet("A pram! Well, maybe!", "Don't wake the", "BALD SHOUTING POTATO!")
  :plumber => Couplet("A leak! All summer!", "Don't call the", "DUKE OF PIPES!")
  :cheese  => Couplet("Not Brie! Oh, please!", "Just smile! Say", "COAGULATED DAIRY!")
  :book    => Couplet("A page! Don't look!", "Don't read the", "WORD SANDWICH!")
  :goose   => Couplet("Honk, honk! It's loose!", "It's Mother", "LONG ANGRY PILLOW!")
  :flute   => Couplet("A trill! A toot!", "Don't blow the", "STICK WITH HOLES IN!")
  :bust    => Couplet("A plinth! Such dust!", "It's Caesar's", "HEAD AND SHOULDERS!")
  :fern    => Couplet("A frond! Quick, turn!", "The potted", "FRILLY VEGETATION!")
  :candle  => Couplet("Hot wax! No handle!", "Blow out the", "BURNING CRAYON!")
  :nun     => Couplet("A wimple! Run!", "A flying", "HOLY PENGUIN!")
  :soup    => Couplet("A ladle! Stoop!", "Tomato", "WET DINNER!")
  :wig     => Couplet("Fake hair! Too big!", "The judge's", "SCALP COSY!")
}
