// The Rhyme Builds Up: a comic verse generator that reads and prints whole lines.
import cli
import io
import ./couplets
import ./walk { Walk }

// Shuffle across a carpet in wool socks, dodging rhymes until they all discharge at once.
data Options {
  seed: Int?,  // take the same route as another run with this number
}

Options is cli.Cli { seed as "--seed N" }

fn play(seed: Int) {
  var input = io.stdin(), walk = Walk(seed)
  Console.print("Press Enter to take a step.")
  while input.read_line() is not none {
    for line in couplets.dodging(walk.step()).lines() { Console.print("  {line}") }
  }
}

fn main() -> u8 {
  options = cli.read<Options>("rhyme") catch e { return cli.report(e) }
  play(options.seed else Random.below(Int.max_value())) catch e {
    return io.report(1, "rhyme: {e}")
  }

  0
}
