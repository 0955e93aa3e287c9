// Everything in the room that could be touched. A thing's name is the word that gets dodged.
//
// No two may rhyme. Each has to be stressed on its first syllable, and have at most two, so that it
// can end any line of the finale.
pub type Thing =
  | cat
  | lamp
  | vicar
  | clock
  | chair
  | dog
  | cake
  | parrot
  | kettle
  | door
  | bell
  | broom
  | mouse
  | fish
  | custard
  | table
  | phone
  | drum
  | spoon
  | fiddle
  | baby
  | plumber
  | cheese
  | book
  | goose
  | flute
  | bust
  | fern
  | candle
  | nun
  | soup
  | wig
