# The words on each line rhyme with each other.
cat mat spat flat
lamp cramp amp damp
vicar quicker flicker thicker
clock sock shock
chair dare air there
dog log frog agog
cake shake lake bake
parrot carrot garret claret
kettle metal settle
door floor more
bell tell well fell
broom room gloom
mouse house
fish swish wish dish
custard mustard mustered flustered
table able cable
phone tone own groan
drum thumb numb
spoon afternoon moon soon
fiddle middle riddle
baby maybe be
plumber summer
cheese knees breeze
book look cook shook
goose loose excuse truce
flute mute toot
bust dust disgust
fern turn burn urn
candle handle scandal
nun run fun one
soup loop swoop
wig big jig
spark lark
tray way
