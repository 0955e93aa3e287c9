test without_closing_punctuation {
  ""                       => ""
  "?! "                    => ""
  "(Is it the cat?) "      => "(Is it the cat"
  "R.I.P."                 => "R.I.P"
  "cat#\u{fe0f}\u{20e3}"   => "cat"
  "cat 1\u{fe0f}\u{20e3}!" => "cat 1\u{fe0f}\u{20e3}"
  "cat\u{20e3}\u{20e3}"    => "cat\u{20e3}"
}
