// The verse is written about "he", and has to read as well about "she" and "they".
import ./cast { Cast }
import ./prosody { words_of }

const sentence_ends = ascii_set(".!?")
const masculine: List<Text> = ["he", "him", "his", "himself"]

// The words that follow "they" in a sentence and end in s, but aren't verbs.
const not_verbs: List<Text> = ["as", "father's", "miss", "poet's", "windows"]

// This errs toward yes, so a new plural has to be added to `not_verbs`.
fn may_be_singular_verb(word: Str) -> Bool {
  word.trim_suffix("n't").ends_with("s") and not not_verbs.has(word)
}

fn stem(word: Str) -> Text { word.cut('\'').0 }

// Returns the words of a template that would be wrong for a wearer who isn't "he".
pub fn misfits(template: Str) -> List<Text> {
  var found = List<Text>()
  for sentence in Cast("Sam, they", "").fill(template).split_in(sentence_ends) {
    words = words_of(sentence)
    found.append(words.filter(word => masculine.has(stem(word))))

    // A question puts the verb first.
    subject_at = words.find_where(word => stem(word) == "they") else continue
    found.append(words[max(subject_at - 1, 0)..].filter(may_be_singular_verb))
  }

  found
}

test misfits {
  "He held his breath, and he'd missed it."   => []
  "It squeaks! He ran."                       => []
  "He holds his breath."                      => ["holds"]
  "He held his breath, and nearly misses it." => ["misses"]
  "Was he there?"                             => ["was"]
  "He doesn't dare."                          => ["doesn't"]
  "He's there."                               => ["they's"]
  "He hid himself."                           => ["himself"]
  "NOT HIS!"                                  => ["his"]
}

// The words that come before "they" in a couplet and end in s, but aren't plural.
const not_plurals: List<Text> = ["across", "as", "is", "its", "scrapes", "was"]

// Words with no s that "they" can refer to.
const crowds = """
  all both few many several everyone everybody somebody someone nobody
  people folk crowd family men women children feet teeth geese mice
  """

// "All" is no crowd when it's a length of time.
const times: List<Text> = ["afternoon", "day", "summer"]

fn is_plural(word: Str, next: Str) -> Bool {
  if word == "all" and times.has(next) { return false }
  crowds.words().has(stem(word)) or (stem(word).ends_with("s") and not not_plurals.has(word))
}

// Returns the plurals that a later "they", "them" or "their" could be taken to mean.
pub fn rivals_for_they(template: Str) -> List<Text> {
  words = words_of(Cast("Sam, they", "").fill(template))
  last_at = words.find_last_where(word => stem(word) is "they" | "them" | "their") else return []
  var rivals = List<Text>()
  for at, word in words[..last_at] {
    if is_plural(word, words[at + 1]) { rivals.push(word) }
  }

  rivals
}

test rivals_for_they {
  "Its legs shook. He ran."              => ["legs"]
  "Its leg shook. He ran."               => []
  "The poet's curls! His cuff was near." => ["curls"]
  "He ran from its legs."                => []
  "He saw two sticks, and he'd had it."  => ["sticks"]
  "All could tell. He ran."              => ["all"]
  "The people stared. He ran."           => ["people"]
  "It took all day. He ran."             => []
  "Two sticks! A thumb!"                 => []
}
