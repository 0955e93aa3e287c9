# The Rhyme Builds Up

A comic verse generator. Press Enter to shuffle across a carpet in wool socks, dodging rhymes.
