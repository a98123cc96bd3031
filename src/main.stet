// Reads a command from each line of standard input, and prints the game's reply.
import cli
import io
import system
import ./game { Game }
import ./yard_file { Flaw }

// Only keep and mirror write anything, so starting never touches a file, however bad it is.
claim never uses files except [files.read, game.Game.keep]

// The game gets each line exactly as it was typed.
claim before game.Game.respond(_, line) {
  last io.Reader.read_line returned some(typed) and line == typed
}

// A time travel puzzle. Start it, and type help for its commands.
data Options {
  file: cli.File?,  // load your own yards from this file, and keep them there
}

Options is cli.Cli { file as "FILE" }

fn report_flaw(file: cli.File, flaw: Flaw) -> u8 {
  yard = flaw.title.map(title => " ({title})") else ""
  message = "line {flaw.line_number}{yard}: {flaw.message}"
  io.report(1, "catch-it: {file}: {system.unquoted_line(message)}")
}

fn main() -> u8 {
  options = cli.read<Options>("catch-it") catch e { return cli.report(e) }

  var sitting = if options.file is some(file) {
    Game.load(file.path()) catch e {
      return match e {
        io.Error(cause) => io.report(1, "catch-it: {file}: {cause.reason}")
        Flaw(flaw) => report_flaw(file, flaw)
      }
    }
  } else {
    Game()
  }

  var input = io.stdin()
  Console.print("{sitting.opening()}\n")
  while not sitting.is_over {
    bytes = input.read_line() catch e { return io.report(2, "catch-it: {e}") }
    line = bytes else break
    if not line.utf8_lossy().is_blank() { Console.print("{sitting.respond(line)}\n") }
  }

  0
}
