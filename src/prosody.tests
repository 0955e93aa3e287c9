// An ear for the tests: it scans lines and hears rhymes, from the word lists in test/words/.

const stress_list: [u8] = embed "../test/words/stresses.txt"
const rhyme_list: [u8] = embed "../test/words/rhymes.txt"

const stresses: Map<Text, Text> = read_stresses()
const rhyme_families: Map<Text, Int> = read_rhymes()

fn entries(list: [u8]) -> List<Str> {
  text = list.utf8() else panic("a word list isn't UTF-8")
  text.lines().filter(line => not line.starts_with("#"))
}

// Gives each word a mark for each syllable: "/" on the beat, "u" off it, or "?" for either.
fn read_stresses() -> Map<Text, Text> {
  var marks = Map<Text, Text>()
  for line in entries(stress_list) {
    for word in line.words() {
      marks[word.replace("-", "").lower_ascii()] = word.split('-').map(stress_mark).join("")
    }
  }

  marks
}

fn stress_mark(syllable: Str) -> Text {
  if syllable == syllable.lower_ascii() { return "u" }
  if syllable == syllable.upper_ascii() { "/" } else { "?" }
}

fn read_rhymes() -> Map<Text, Int> {
  var families = Map<Text, Int>()
  for family, line in entries(rhyme_list) {
    for word in line.words() { families[word] = family }
  }

  families
}

const word_breaks = ascii_set(" ,.:;!?()\"-")

pub fn words_of(line: Str) -> List<Text> {
  line.split_in(word_breaks).filter(word => not word.is_empty()).map(word => word.lower_ascii())
}

// Goes by the spelling: one run of vowels, not counting a silent e.
fn looks_like_one_syllable(word: Str) -> Bool {
  sounded = ["ted", "ded", "ses", "ces", "ges", "ches", "shes", "xes", "zes"]
  has_le = ["b", "c", "d", "f", "g", "k", "p", "t", "z"].any(
    letter => ["le", "les", "led"].any(ending => word.ends_with(letter + ending))
  )
  if has_le or (word.size > 4 and sounded.any(ending => word.ends_with(ending))) { return false }

  stem = word.strip_suffix("e") else word.strip_suffix("es") else word.trim_suffix("ed")
  vowel_runs = stem.bytes.split_where(letter => not "aeiouy".has(letter))
  vowel_runs.count(run => not run.is_empty()) <= 1
}

fn marks_of(word: Str) -> Text {
  bare = word.trim_suffix("'s").trim_suffix("'")
  if word.ends_with("'s") and ["ch", "sh", "ge", "ce", "s", "x"].any(hiss => bare.ends_with(hiss)) {
    return marks_of(bare) + "u"  // "witch's" has a syllable more than "witch".
  }

  if stresses.get(bare) is some(marks) { return marks }
  if looks_like_one_syllable(bare) { "?" } else { "<{bare} isn't in stresses.txt>" }
}

// Says what's wrong if the line fits none of the meters, which are written as in "u/u/".
pub fn stumble(line: Str, meters: [Text]) -> Text? {
  marks = words_of(line).map(word => marks_of(word)).join("")
  fits = meters.any(meter => {
    meter.size == marks.size
      and every at in 0..marks.size { marks[at] == '?' or marks[at] == meter[at] }
  })

  if fits { none } else { "{line} scans as {marks}" }
}

// A line may end on its last beat, or one syllable after it.
pub fn iambic(beats: Int) -> List<Text> { ["u/".repeat(beats), "u/".repeat(beats) + "u"] }

// The finale's gallop, which has four beats.
pub fn anapestic() -> List<Text> { ["uu/".repeat(4), "uu/".repeat(4) + "u"] }

pub fn last_word(line: Str) -> Text { words_of(line).last() else panic("a line has no words") }

// A word doesn't count as a rhyme for itself.
pub fn rhymes(word: Str, other: Str) -> Bool {
  word != other
    and rhyme_families.has(word)
    and rhyme_families.get(word) == rhyme_families.get(other)
}

test "the ear tells good verse from bad" {
  expect stumble("He slid one foot beyond the mat,", iambic(4)) is none
  expect stumble("He slid one foot beyond the mat,", iambic(3)) is not none
  expect stumble("Beyond the mat he nearly slid", iambic(4)) is none
  expect stumble("Nearly he slid beyond the mat", iambic(4)) is not none
  expect stumble("He slid one slipper beyond the mat", iambic(4)) is not none
  expect rhymes("mat", "cat")
  expect not rhymes("mat", "lamp") and not rhymes("cat", "cat") and not rhymes("orange", "silver")
}
