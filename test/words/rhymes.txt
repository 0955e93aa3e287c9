# The words on each line rhyme with each other.
cat mat spat flat
lamp cramp amp damp
vicar quicker flicker thicker
clock sock shock tock
chair dare air there beware
dog log frog agog jog
cake shake lake bake break
parrot carrot garret claret
kettle metal settle
door floor more store
bell tell well fell hell
broom room gloom doom
mouse house
fish swish wish dish
custard mustard mustered flustered
table able cable
phone tone own groan
drum thumb numb
spoon afternoon moon soon
fiddle middle riddle diddle
baby maybe be
plumber summer
cheese knees breeze please
book look cook shook
goose loose excuse truce
flute mute toot
bust dust disgust
fern turn burn urn
candle handle scandal
nun run fun one spun sun
soup loop swoop stoop
wig big jig
spark lark arc dark
tray way stay
wall hall
main drain
town down
soot foot
grid did
bowed cloud
height night
