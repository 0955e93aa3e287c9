# How the verse's words are stressed. A syllable in CAPITALS has to fall on a beat, one in lower
# case must not, and a Capitalized one may do either. Most words of one are in short_words.txt.
a AB-le a-CROSS AF-ter Af-ter-NOON a-GOG a-LAD-din AL-ways a-MEN an an-NOUNCED AN-y AN-y-One
ap-PALLED a-ROUND at-TACK BA-by BACK-ward be-HIND Be-ing BEL-gium be-NEATH be-WARE be-YOND BIRTH-day
BLESS-ing BOIL-ing BRIS-tled BRIS-tly BUB-bles BUILD-ing CA-ble CAE-sar CAN-dle CAR-rot CART-wheel
CEIL-ing CHAP-ter CHED-dar CHER-ry CHICK-en CLAP-per CLAR-et Clat-tered COF-fee COM-et COM-pass-es
con-SID-ered CON-vent COUN-ty CROU-tons CRUM-ble CRUM-bly CUCK-oo CUSH-ion CUS-tard CYL-in-Ders
DE-cent de-LIGHT-ed DID-dle DIN-ing DIN-ner dis-GUST DOU-ble DREAM-ing EAR-ly EAS-y e-LEV-en
en-DAN-gered e-NOUGH en-QUIRED e-RUPT-ed EV-ery ex-CUSE FA-ther FER-al FID-dle FI-nal FIN-ger
FLAT-tened FLICK-er FLUS-tered FLY-ing GAN-der GAR-ret GENT-ly GEY-ser GRAND-pa GUR-gle HAB-it
HAN-dle Hav-ing he hel-LO her HIN-ges his HO-mer HORN-pipe HUR-dled IC-ing in-FLAT-ed IN-no-cent
IN-to ir-re-VERS-i-ble its JAV-e-lin KET-tle KITCH-en KNOCK-er KNOCK-ing LA-dle LAV-en-der LEG-less
LIN-er LIT-tle LUMP-y MAG-ic MAR-ble MAY-be me-OW MET-al MID-dle MIN-is-Ter MISS-ing MOTH-er MO-zart
Muf-fled MUS-tard MUS-tered NAR-row NEAR-ly NEIGH-bour-Hood NEW-born NEWS-pa-per NO-bod-y Noth-ing
On-ly O-ver OX-tail PAR-rot PEN-du-Lum PLAC-es PLAIN-tive PLUMB-er PO-et POL-ly
POT-ted POW-dered PRAY-ing PRET-ty pro-CEED-ed PROD-ded PY-lons QUICK-er QUI-et RAB-bits RAT-tle
REA-son re-FUSED re-LEASED re-MARKED re-MEM-bered re-PEAT-ed RHU-barb RID-dle RING-lets ROCK-ing
RUN-ny SCAN-dal SCENT-ed SEC-ond SEN-si-ble SER-mon SET-tle SEV-en SEV-en-Ty she SHIM-mied
Should-n't SHUF-fled SIDE-ways SID-led SI-lence SIL-ver SIN-gle SIZE-a-ble SLEEP-ing SLIP-per
SMALL-est SOME-thing stam-PED-ed STAN-dard START-ed STEAM-ing STIL-ton STRAW-ber-ry SUM-mer
SWEEP-ing TA-ble TEETH-ing TEN-foot-long TER-ri-ble the they THICK-er THIR-ty TIP-toed to-MA-to
Top-pled TRAIL-ing TRAM-pled tu-REEN un-HO-ly up-ON up-STAIRS VER-y VIC-ar VOL-ume WAG-ging WAIT-ed
WAL-loped WANT-ing WA-ter WED-ding what-EV-er WHIS-tle WIM-ple WIN-dows with-Out Wob-bled WOOD-en
