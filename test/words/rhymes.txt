# The words on each line rhyme with each other. A line for one of the room's words has its common
# rhymes too, so that an evasion can't use one unnoticed.
cat mat spat flat at bat brat chat fat gnat hat pat rat sat splat tat that vat acrobat habitat
lamp cramp amp damp camp champ clamp ramp scamp stamp tramp
vicar quicker flicker thicker bicker kicker liquor picker sicker slicker snicker sticker ticker wicker
clock sock shock tock block cock crock dock flock frock knock lock mock rock smock stock wok
chair dare air there beware bare bear care fair fare flair glare hair hare lair mare pair pear prayer rare scare share snare spare square stair stare swear their wear where affair despair
dog log frog agog jog bog clog cog fog grog hog slog smog
cake shake lake bake break ache brake fake flake make quake rake sake snake stake steak take wake awake headache mistake
parrot carrot garret claret carat
kettle metal settle fettle mettle nettle petal
door floor more store boar bore chore core drawer for four nor oar or pour roar score shore snore sore war wore your before
bell tell well fell hell cell dwell sell shell smell spell swell yell hotel farewell
broom room gloom doom bloom boom fume groom loom plume tomb whom womb zoom
mouse house blouse douse grouse louse spouse
fish swish wish dish squish
custard mustard mustered flustered blustered bustard clustered
table able cable fable gable label sable stable unable
phone tone own groan alone blown bone cone drone flown grown known loan lone moan shown stone throne thrown zone
drum thumb numb bum chum come crumb dumb glum gum hum mum plum rum scum some strum sum um
spoon afternoon moon soon balloon bassoon boon croon dune june noon prune swoon tune
fiddle middle riddle diddle griddle twiddle
baby maybe be
plumber summer bummer drummer dumber newcomer
cheese knees breeze please bees ease fleas freeze keys peas seas sees seize sneeze squeeze tease these trees wheeze
book look cook shook brook crook hook nook rook took
goose loose excuse truce deuce juice moose mousse noose sluice spruce
flute mute toot boot brute cute fruit hoot loot lute root route shoot suit salute
bust dust disgust crust fussed gust just must rust thrust trust adjust
fern turn burn urn churn earn learn spurn stern yearn concern return
candle handle scandal sandal vandal
nun run fun one spun sun bun done gun none pun shun son stun ton won begun
soup loop swoop stoop coop droop group hoop scoop snoop troop whoop
wig big jig dig fig gig pig rig sprig swig twig
spark lark arc dark
tray way stay
wall hall
main drain
town down
soot foot
grid did
bowed cloud
height night
