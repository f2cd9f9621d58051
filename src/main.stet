// Reads the player's lines from standard input, and prints the game's replies.
import cli
import io
import ./game { Game }
import ./layout { lay_out }

// Visit Underside, and learn to make up figures of speech that its people understand.
data Options {
  town: Int?,  // visit town N, whose metaphors are the same each time
}

Options is cli.Cli { town as "--town N" }

// A town that's chosen at random has a number short enough to remember.
const random_towns = 1_000_000

fn play(seed: Int) {
  var game = Game.new(seed), input = io.stdin()
  io.write_stdout(lay_out(["FEELING DOWN IN UNDERSIDE (town {seed})"] + game.opening()))
  while not game.is_over {
    reply = if input.read_line() is some(line) {
      game.respond(line.utf8_lossy())
    } else {
      game.leave()
    }

    io.write_stdout(lay_out(reply))
  }
}

fn main() -> u8 {
  options = cli.read<Options>("underside") catch e { return cli.report(e) }
  play(options.town else Random.below(random_towns)) catch e {
    return io.report(1, "underside: {e}")
  }

  0
}
