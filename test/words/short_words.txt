# The verse's words of one syllable, by how much weight they carry in speech. A weak word can take a
# beat only if nothing beside it is stressed. Those that never can, such as "the", are in
# stresses.txt.
weak: and as at but by for from he'd him if in it nor of on or she'd than that their them they'd
weak: to with
either: all be could did do down had has is like may must near no not off out past quite round since
either: so such then there this through up was what which who would you
strong: air amp arc bad bake bald bang barged bark bath beak beams beat begged bell best big bit
strong: blew blow blue boils book boom both bow bowed bowl boy break breath breeze bricks brie broke
strong: broom brought brushed bulb burn bust c cake call came cat caused chair cheese clean cleared
strong: clock close cloud come cook cooked cord cot cough crack cramp crashed creaked cuff cups
strong: curled curved damp danced dare dared dark day died ding dish dodged dog don't done
strong: dong doom door drain dripped dropped drowned drum ducked dust egg end ends fake false
strong: far fear feared fell fern fetched fill fin first fish fit flame flared flat flew flies
strong: flipped floor flute fly fog fool foot force fork four fours frame fringe frog frond front
strong: fry full fun fur fuse gas gave get gloom gnawed go gold gone good goose got green grew grey
strong: grid groan hail hair half hall hand hands hang head heap heaps heel height held hell help
strong: here hey hinge hissed hit honk hopped hot house hung hymn iced inched jig jog joy judge jug
strong: just knees knife knob knock lake lamp large lark lashed last latch lay leak leaned leapt
strong: learned left legs let lie lift liked lit log long longed look loop looped loose lord lost
strong: made main mat met mile miss missed moon more most mouse mugged mute next night nine nose
strong: note now nudge numb nun oh old once one own page palms parts passed peas phone pick piece
strong: pipe played please plinth poached poles pot pram prime pure purred put quart quick rained
strong: raised rammed ran rang rat rates reached read reared rest right ring roar roared roll roof
strong: room rose run said sauce say scrape scrapes shade shake shock shook shot shrank shunned sink
strong: sit size skin skipped slam slap slates slid slip small smelled smile snare snuffed sock some
strong: soon soot soup spared spark spat speed spell split spoon sprang spun squawk squawked squeak
strong: squeaks stay steam steams sticks still stir stirred stood stoop stop store strings stroked
strong: struck sun surfed swam swapped sweep sweeps sweet swept swish swoop swung tail tap tat tea
strong: tell ten thin things thought threw thumb tick time tock tone too took toot top touch toured
strong: town trains tray trill tripped truce tucked turn turned twice twist two urn veered wake wall
strong: watched wave wax way well went whiff whole wick wide wife wig wish witch woof wool word
strong: wrench wrong years youth
