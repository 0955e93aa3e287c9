# The words on each line rhyme with each other.
cat mat
lamp cramp
vicar quicker
clock sock
chair dare
dog log
cake shake
parrot carrot
kettle metal
door floor
bell tell
broom room
mouse house
fish swish
custard mustard
table able
phone tone
drum thumb
spoon afternoon
fiddle middle
baby maybe
plumber summer
cheese knees
book look
goose loose
flute mute
bust dust
fern turn
candle handle
nun run
soup loop
wig big
