# How the verse's words are stressed. A syllable in CAPITALS has to fall on a beat, one in lower
# case must not, and a Capitalized one may do either. So may a word of one syllable that isn't here.
a AB-le a-CROSS Af-ter-NOON an AN-y AN-y-One a-ROUND BA-by be-NEATH be-YOND BIRTH-day BRIS-tles
BUB-bles CAN-dle CAR-rot CHAP-ter CRUM-ble CUS-tard DIN-ing DIN-ner EAR-ly EV-ery FA-ther FID-dle
GAN-der GUR-gle HAN-dle he his HO-mer IC-ing its KET-tle KNOCK-ing LIT-tle MAR-ble MAY-be MET-al
MID-dle MUS-tard NAR-row NEAR-ly NEW-born ON-ly OX-tail PAR-rot PEN-du-Lum PLAIN-tive PLUMB-er PO-et
POL-ly POT-ted POW-dered PRET-ty QUICK-er ROCK-ing SER-mon SHIM-mied SHUF-fled SID-led SIL-ver
SLEEP-ing SMALL-est SOME-thing STAN-dard STEAM-ing STIL-ton SUM-mer TA-ble the TIP-toed tu-REEN
un-CURLED up-ON VER-y VIC-ar WAG-ging WHIS-tle WIM-ple
