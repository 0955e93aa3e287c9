import ./things { Thing }
import ./typing { all_marks, sample_marks, spellings }

test parse_command {
  ""                   => :step
  "  "                 => :step
  "Step"               => :step
  "s"                  => :step
  "r"                  => :reach
  ` "REACH!" `         => :reach
  "reach out a finger" => :reach
  "reach, slowly"      => :reach
  "finger"             => :reach
  "touch"              => :reach
  "Zap."               => :reach
  "quit"               => :quit
  "q"                  => :quit
  "step on the cheese" => :step
  "touch the chair"    => :reach
  "Hint, please"       => :hint
  "a hint"             => :guess("hint")
  "Help me!"           => :help
  "???"                => :help
  "- … -"              => :help
  "\u{20e3}"           => :help
  "\u{1b}[R"           => :help
  "don't reach"        => :guess("reach")
  "- reach"            => :guess("reach")
  "rhubarb"            => :guess("rhubarb")
  "Is it the LAMP?"    => :guess("lamp")
  "fish or cat"        => :guess("cat")
  "the...lamp"         => :guess("the...lamp")
}

test "a move means the same however it's punctuated, and whatever follows it" {
  word = each("step", "s", "reach", "r", "finger", "touch", "zap", "quit", "q", "hint", "help")
  rest = each("", " slowly")
  expect spellings(word).filter(typed => parse_command(typed + rest) != parse_command(word)) == []
}

// Reaching out and quitting can't be taken back.
test "a word that only begins like a move isn't one" {
  word = each("reaching", "R.I.P.", "r2d2", "Q-tip", "s'pose", "ré", "hints", "helper")
  expect spellings(word).filter(typed => parse_command(typed) is not :guess(_)) == []
  expect spellings("-").filter(typed => parse_command(typed) != :help) == []
}

test "a guess means the same however it's punctuated, and whatever leads up to it" {
  word = each(Thing.all).name
  (lead, trail) = (each("", "Is it the ", "... a dog, or a "), each("", " ?", " ! ?"))
  expect spellings(word).filter(typed => parse_command(lead + typed + trail) != :guess(word)) == []
}

test "every word can be typed with a space between its letters, however it's punctuated" {
  word = each(Thing.all).name
  spaced =
    word.char_list().map(letter => "{letter}").join(each(" ", "  ", ", ", " - ", "\u{200b} "))
  (lead, trail) = (each("", "... "), each("", " _", " ❤\u{fe0f}"))
  expect spellings(spaced).filter(typed => parse_command(lead + typed + trail) != :guess(word))
    == []
}

type Letter = u8 where 'a' <= it <= 'z'

test "two or more letters are a guess at what they spell, and never a move" (
  second: Letter,
  rest: List<Letter>,
) {
  later = "{Char(second)}" + rest.map(letter => " {Char(letter)}").join("")
  line = "{Char(u8(each(97..=122)))} {later}"
  expect parse_command(line) == :guess(line.replace(" ", ""))
}

test "a line spells nothing unless it has two words, and each is a letter from a to z" {
  expect parse_command(each("s", "s _ _ _", "s please", "s o up", "s o 2", "s é", "s o u\u{301}"))
    == :step
  expect parse_command(each("Is it c a t", "c a.t t", "c ä t")) == :guess("t")
  expect parse_command("h i n t") == :guess("hint")
}

test "every emoji and invisible character is read as a ! would be, round a guess or a move" {
  line = each("!", "!cheese!", "Is it ! cheese !", "!hint! please", "! reach", "s! ! !o u p")
  expected = parse_command(line)
  expect all_marks().filter(mark => parse_command(line.replace("!", mark)) != expected) == []
}

test "emoji and invisible characters can be mixed, with each other and with other punctuation" {
  run = each(sample_marks) + each(sample_marks)
  word = each("cheese", "r")
  lines = spellings("{run}{word}{run}")
  expect lines.filter(line => parse_command(line) != parse_command(word)) == []
}

test "an accent is part of its word, and an emoji that's built on a digit or a letter is a word" {
  word = each(
    "cheese\u{301}",
    "r\u{301}",
    "1\u{fe0f}\u{20e3}",
    "1\u{20e3}",
    "r\u{fe0f}\u{20e3}",
    "cheese\u{20e3}",
  )

  mark = each(sample_marks + [""])
  expect parse_command(each("", "cheese ") + mark + word + mark) == :guess(word)
  expect parse_command("cheese \u{2139}\u{fe0f}{mark}") is :guess(last) and last != "cheese"
}

test "a line with an arrow key in it is help, whatever else is on it" (before: Text, after: Text) {
  start = each("", "s ", "reach ", "quit ", "hint ", "s o u p ", before)
  key = "\u{1b}" + each("[A", "[B", "[C", "[D", "OA", "[1;5D", "")
  expect parse_command(start + key + each("", " cheese", after)) == :help
}
