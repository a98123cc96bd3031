// Reads a command from each line of standard input, and prints the game's reply.
import cli
import io
import ./game { Game }

// A time travel puzzle. Start it, and type help for its commands.
data Options {}

Options is cli.Cli

fn main() -> u8 {
  _ = cli.read<Options>("catch-it") catch e { return cli.report(e) }

  var sitting = Game(), input = io.stdin()
  Console.print("{sitting.opening()}\n")
  while not sitting.is_over {
    bytes = input.read_line() catch e { return io.report(2, "catch-it: {e}") }
    line = (bytes else break).utf8_lossy()
    if not line.is_blank() { Console.print("{sitting.respond(line)}\n") }
  }

  0
}
