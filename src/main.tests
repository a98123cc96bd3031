// These tests run the real main on a simulated machine.
import server/scenarios { CommandResult, run_command }

fn with_game(scene: fn()) { scenarios.run(main, autostart: false, scene) }

test "each line gets a reply, and quit stops reading" with scenarios {
  with_game(() => {
    expect run_command("", input: "throw 12 east\r\n\n  \nquit\nlook\n") == CommandResult {
      stdout: """
        {Game().opening()}

        Throw:      Fri 12, east
        Declared:   nothing

        See you last Tuesday.


        """,
    }
  })
}

test "the game ends with its input, even partway through a line" with scenarios {
  with_game(() => {
    result = run_command("", input: "throw 12 e\ndeclare 7 x e\nplay")
    expect result.exit_code == 0
    expect result.stdout.contains("YOU WIN!")
  })
}

test "it takes no arguments but --help" with scenarios {
  with_game(() => {
    expect run_command("--help").stdout.contains("usage")
    expect run_command("3").exit_code == 2
  })
}
