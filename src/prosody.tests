// An ear for the tests: it scans lines and hears rhymes, from the word lists in test/words/.

const stress_list: [u8] = embed "../test/words/stresses.txt"
const short_word_list: [u8] = embed "../test/words/short_words.txt"
const rhyme_list: [u8] = embed "../test/words/rhymes.txt"

const stresses: Map<Text, Text> = read_stresses()
const rhyme_families: Map<Text, Int> = read_rhymes()

fn entries(list: [u8]) -> List<Str> {
  text = list.utf8() else panic("a word list isn't UTF-8")
  text.lines().filter(line => not line.starts_with("#"))
}

// Gives each word a mark for each syllable: "/" on the beat, "u" off it, or "?" for either. A word
// of one syllable may be "s" for strong or "w" for weak, and then its neighbours decide.
fn read_stresses() -> Map<Text, Text> {
  var marks = Map<Text, Text>()
  for line in entries(stress_list) {
    for word in line.words() {
      marks[word.replace("-", "").lower_ascii()] = word.split('-').map(stress_mark).join("")
    }
  }

  for line in entries(short_word_list) {
    (weight, some(words)) = line.cut(':') else panic("{line} has no weight")
    for word in words.words() {
      if marks.has(word) { panic("{word} is listed twice") }
      marks[word] = weight_mark(weight)
    }
  }

  marks
}

fn weight_mark(weight: Str) -> Text {
  match weight {
    "weak" => "w"
    "either" => "?"
    "strong" => "s"
    else => panic("{weight} isn't a weight")
  }
}

fn stress_mark(syllable: Str) -> Text {
  if syllable == syllable.lower_ascii() { return "u" }
  if syllable == syllable.upper_ascii() { "/" } else { "?" }
}

fn read_rhymes() -> Map<Text, Int> {
  var families = Map<Text, Int>()
  for family, line in entries(rhyme_list) {
    for word in line.words() {
      if families.has(word) { panic("{word} is listed twice") }
      families[word] = family
    }
  }

  families
}

const word_breaks = ascii_set(" ,.:;!?()\"-")

pub fn words_of(line: Str) -> List<Text> {
  line.split_in(word_breaks).filter(word => not word.is_empty()).map(word => word.lower_ascii())
}

fn marks_of(word: Str) -> Text {
  bare = word.trim_suffix("'s").trim_suffix("'")
  if word.ends_with("'s") and ["ch", "sh", "ge", "ce", "s", "x"].any(hiss => bare.ends_with(hiss)) {
    return marks_of(bare) + "u"  // "witch's" has a syllable more than "witch".
  }

  // Spelling is no guide, since "lion" looks as short as "loin".
  stresses.get(bare) else "<{bare} isn't in test/words/>"
}

const pauses = ascii_set(",.:;!?()")

fn scan(line: Str) -> Text {
  var marks = ""
  for phrase in line.split_in(pauses) {
    for word in phrase.words() {
      // A compound, such as "ten-foot-long", may be listed whole.
      parts = words_of(word)
      marks.add(stresses.get(parts.join("")) else parts.map(part => marks_of(part)).join(""))
    }

    // A weak word has nothing to lean on at the end of a phrase, as in "tucked well in".
    if marks.strip_suffix("w") is some(rest) { marks = "{rest}?" }
  }

  marks
}

fn is_stressed(mark: u8?) -> Bool { mark is some('/' | 's') }

fn fits(marks: Str, meter: Str) -> Bool {
  if marks.size != meter.size { return false }
  var on_beats = ""
  for at, mark in marks.bytes {
    is_beat = meter[at] == '/'
    if is_beat { on_beats.add(marks[at..at + 1]) }
    is_at_home = match mark {
      '/' => is_beat
      'u' => not is_beat
      '?' => true

      // "As quiet AS a mouse" will do, but "heaps OF old fur" won't.
      'w' => not is_beat or not (is_stressed(marks.get(at - 1)) or is_stressed(marks.get(at + 1)))

      // One strong word can be hurried over between two beats, but not two.
      's' => is_beat or not (meter.get(at + 1) is some('u') and is_stressed(marks.get(at + 1)))
      else => false
    }

    if not is_at_home { return false }
  }

  // The ear loses the beat if two in a row fall on weak words.
  not on_beats.contains("ww")
}

// Says what's wrong if the line fits none of the meters, which are written as in "u/u/".
pub fn stumble(line: Str, meters: [Text]) -> Text? {
  marks = scan(line)
  if meters.any(meter => fits(marks, meter)) { none } else { "{line} scans as {marks}" }
}

// A line may end on its last beat, or one syllable after it.
pub fn iambic(beats: Int) -> List<Text> { ["u/".repeat(beats), "u/".repeat(beats) + "u"] }

// The finale's gallop, which has four beats.
fn anapestic() -> List<Text> { ["uu/".repeat(4), "uu/".repeat(4) + "u"] }

pub fn last_word(line: Str) -> Text { words_of(line).last() else panic("a line has no words") }

// A word doesn't count as a rhyme for itself.
pub fn rhymes(word: Str, other: Str) -> Bool {
  word != other
    and rhyme_families.has(word)
    and rhyme_families.get(word) == rhyme_families.get(other)
}

// Says where a finale's couplets fail to gallop or to rhyme.
pub fn verse_faults(lines: [Text]) -> List<Text> {
  var found = lines.filter_map(line => stumble(line, anapestic()))
  for pair in lines.chunks(2) {
    if not rhymes(last_word(pair[0]), last_word(pair[1])) { found.push("{pair} doesn't rhyme") }
  }

  found
}

// Whether the line is refused for its rhythm, and not just for a word that isn't listed.
fn limps(line: Str, meters: [Text]) -> Bool {
  stumble(line, meters) is some(fault) and not fault.contains("isn't in")
}

test "the ear tells good verse from bad" {
  expect stumble("He slid one foot beyond the mat,", iambic(4)) is none
  expect limps("He slid one foot beyond the mat,", iambic(3))
  expect stumble("Beyond the mat he nearly slid", iambic(4)) is none
  expect limps("Nearly he slid beyond the mat", iambic(4))
  expect limps("He slid one slipper beyond the mat", iambic(4))
  expect rhymes("mat", "cat")
  expect not rhymes("mat", "lamp") and not rhymes("cat", "cat") and not rhymes("orange", "silver")
}

test "the ear hears the weight of short words" {
  expect stumble("A wagging heap lay like a log.", iambic(4)) is none
  expect stumble("as quiet as a mouse", iambic(3)) is none
  expect stumble("well in, and did not beat the drum", iambic(4)) is none
  expect limps("Heaps of old fur lay like a log.", iambic(4))
  expect limps("A frond hung from an urn.", iambic(3))
  expect limps("Dog and cat and mouse and fish", iambic(3))
  expect limps("and if it at the cat", iambic(3))

  expect stumble("and the dog bit the cat, and the cat bit the mouse", anapestic()) is none
  expect limps("and the dog, big bad dog, bit the cat on the nose", anapestic())
  expect limps("the dog and the cat bit the mouse on the big nose", anapestic())
}

test "the ear doesn't guess at a word that it hasn't been taught" {
  expect stumble("He nearly brushed the lion", iambic(3)) is not none
}
