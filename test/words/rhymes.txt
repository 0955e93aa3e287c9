# The words on each line rhyme with each other.
cat mat spat
lamp cramp amp
vicar quicker flicker
clock sock shock
chair dare air
dog log frog
cake shake lake
parrot carrot garret
kettle metal
door floor
bell tell well
broom room
mouse house
fish swish wish
custard mustard mustered
table able cable
phone tone own
drum thumb numb
spoon afternoon moon
fiddle middle
baby maybe be
plumber summer
cheese knees
book look cook
goose loose excuse
flute mute toot
bust dust disgust
fern turn burn
candle handle scandal
nun run fun
soup loop
wig big jig
spark lark
tray way
