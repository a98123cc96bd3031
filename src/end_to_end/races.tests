// Several sittings save to one file.
import sim
import tasks
import server/scenarios { read_file, run_command, write_file }
import /src/main { with_game }
import /src/yard_file { short_hop }
import ./player { clash, keeping, last_reply, reply_to, start_sitting }

test "a save is refused if another sitting has saved a different yard under that title"
    with scenarios {
  with_game(() => {
    first = start_sitting()
    second = start_sitting()
    expect reply_to(first, "mirror Mine\n") == "Kept as yard 11: Mine"
    saved = read_file("my.yards")

    typed = each("yard 2\nmirror Mine\n", keeping("Mine"))
    for _ in 0..2 { expect reply_to(second, typed) == clash }
    expect reply_to(second, "yard 11\n") == "The yards run from 1 to 10."
    expect read_file("my.yards") == saved

    // The player can choose another title, or start afresh and replace that yard.
    expect reply_to(second, typed.replace("Mine", "Other")) == "Kept as yard 11: Other"
    expect reply_to(start_sitting(), typed) == "Kept as yard 11: Mine"
  })
}

test "sittings that keep and mirror at the same time lose none of their yards" with scenarios {
  with_game(() => {
    titles: List<Text> = ["Ann's", "Bob's", "Cy's", "Di's"]
    inputs = titles[..3].map(title => keeping(title)) + ["mirror Di's\n"]
    simulate(only: [], () => {
      results = tasks.map(inputs, input => run_command("my.yards", input: input))
      for result in results { expect last_reply(result.stdout).starts_with("Kept as yard") }
    })

    expect yard_file.read(read_file("my.yards") else "").map(each => each.title).sorted() == titles
  })
}

test "of two sittings that save different yards under one new title, one is confirmed"
    with scenarios {
  with_game(() => {
    games = [start_sitting(), start_sitting()]
    simulate(only: [], () => {
      games[0].type_text(keeping("Mine"))
      games[1].type_text("mirror Mine\n")
      for game in games { game.close_input() }
      for game in games { expect game.wait_for_exit(1m) == 0 }
    })

    replies = games.map(game => Text(last_reply(game.stdout())))
    expect replies.sorted() == ["Kept as yard 11: Mine", clash]
    row = if replies[0] == clash { ". C . X . T ." } else { ". T . X . C ." }
    expect (read_file("my.yards") else "").contains(row)
  })
}

test "a save that fails and is undone takes no other sitting's yard with it" with scenarios {
  with_game(() => {
    if each(false, true) { write_file("my.yards", short_hop) }
    (failing_change, operation) = (each(0..8), each(1..=50))
    scenarios.main_host().edit_disk(disk => { disk.failing_changes = [failing_change] })
    (_, other) = sim.pause_at_file_operation(
      operation,
      100ms,
      () => run_command("my.yards", input: "mirror Mine\n"),
      _ => run_command("my.yards", input: "mirror Yours\n"),
    )

    if operation == 50 { expect other is none }  // So no operation was left out.
    if other is some(result) and result.stdout.contains("Kept as yard") {
      expect (read_file("my.yards") else "").contains("title Yours\n")
    }
  })
}
