// Plays the game on standard input and output, a whole line at a time.
import cli
import io
import ./game { Game }

// Notes in the Dumbwaiter: a farce in a boarding house. Type help once it has started.
data Options {}

Options is cli.Cli

fn play() {
  var game = Game.new(), input = io.stdin()
  Console.print(game.opening() + "\n")
  while not game.has_quit {
    line = input.read_line() else return
    Console.print(game.respond(line.utf8_lossy()) + "\n")
  }
}

fn main() -> u8 {
  _ = cli.read<Options>("dumbwaiter") catch e { return cli.report(e) }
  play() catch e { return io.report(2, "dumbwaiter: {e}") }
  0
}
