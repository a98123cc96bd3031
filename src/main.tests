// The command line, and reading and printing lines. These tests and those in end_to_end/ run the
// real main on a simulated machine.
import server/scenarios { CommandResult, read_file, run_command, write_file }
import ./end_to_end/player { keeping }
import ./yard_file { both }

pub fn with_game(scene: fn()) { scenarios.run(main, autostart: false, scene) }

test "each line gets a reply, and quit stops reading" with scenarios {
  with_game(() => {
    expect run_command("", input: "throw 12 east\r\n\n  \nquit\nlook\n") == CommandResult {
      stdout: """
        {Game().opening()}

        Throw:      Fri 12, east
        Declared:   nothing

        See you last Tuesday.


        """,
    }
  })
}

test "the game ends with its input, even partway through a line" with scenarios {
  with_game(() => {
    result = run_command("", input: "throw 12 e\ndeclare 7 x e\nplay")
    expect result.exit_code == 0
    expect result.stdout.contains("YOU WIN!")
  })
}

test "it takes one file at most, or --help" with scenarios {
  with_game(() => {
    expect run_command("--help").stdout.contains("usage")
    expect run_command("my.yards your.yards").exit_code == 2
  })
}

test "a bad file stops the game before it prints anything, and is left as it is" with scenarios {
  with_game(() => {
    text = both.replace("hoop Y 1", "hoop Y 29")
    write_file("bad.yards", text)
    expect run_command("bad.yards", input: keeping("Mine")) == CommandResult {
      exit_code: 1,
      stderr: "catch-it: bad.yards: line 18 (There and back): "
        + "A hoop sends 1 to 28 days either way, as in -7 for back or 2 for forward.\n",
    }

    expect read_file("bad.yards") == text

    write_file("folder/my.yards", "")
    expect run_command("folder")
      == CommandResult { exit_code: 1, stderr: "catch-it: folder: it's a folder\n" }
  })
}
