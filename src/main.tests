// These tests run the real main on a simulated machine.
import random
import sim
import tasks
import unicode
import server/scenarios {
  CommandResult, HostProcess, power_loss, read_file, run_command, set_disk_fault, start_command,
  wait, write_file,
}
import ./yard_file { both, short_hop }

pub fn with_game(scene: fn()) { scenarios.run(main, autostart: false, scene) }

test "each line gets a reply, and quit stops reading" with scenarios {
  with_game(() => {
    expect run_command("", input: "throw 12 east\r\n\n  \nquit\nlook\n") == CommandResult {
      stdout: """
        {Game().opening()}

        Throw:      Fri 12, east
        Declared:   nothing

        See you last Tuesday.


        """,
    }
  })
}

test "the game ends with its input, even partway through a line" with scenarios {
  with_game(() => {
    result = run_command("", input: "throw 12 e\ndeclare 7 x e\nplay")
    expect result.exit_code == 0
    expect result.stdout.contains("YOU WIN!")
  })
}

test "it takes one file at most, or --help" with scenarios {
  with_game(() => {
    expect run_command("--help").stdout.contains("usage")
    expect run_command("my.yards your.yards").exit_code == 2
  })
}

fn keeping(title: Str) -> Text { "build\nthrow 12 e\ndeclare 7 X e\nkeep {title}\n" }

// The two ways to make an own yard.
fn keeping_or_mirroring(title: Str) -> Text { each(keeping(title), "mirror {title}\n") }

fn last_reply(output: Str) -> Str { output.trim_end().cut_last_text("\n\n").1 else "" }

test "a bad file stops the game before it prints anything, and is left as it is" with scenarios {
  with_game(() => {
    text = both.replace("hoop Y 1", "hoop Y 29")
    write_file("bad.yards", text)
    expect run_command("bad.yards", input: keeping("Mine")) == CommandResult {
      exit_code: 1,
      stderr: "catch-it: bad.yards: line 18 (There and back): "
        + "A hoop sends 1 to 28 days either way, as in -7 for back or 2 for forward.\n",
    }

    expect read_file("bad.yards") == text

    write_file("folder/my.yards", "")
    expect run_command("folder")
      == CommandResult { exit_code: 1, stderr: "catch-it: folder: it's a folder\n" }
  })
}

test "a keep or a mirror that can't be saved is refused, and changes nothing" with scenarios {
  with_game(() => {
    write_file("my.yards", short_hop)
    set_disk_fault(each(scenarios.DiskFault.full, scenarios.DiskFault.error))
    typed = keeping_or_mirroring(each("Mine", "Short hop"))
    output = run_command("my.yards", input: typed + "yard 11\n").stdout
    expect output.contains("\n\nNot kept, because the file can't be saved: ")
    expect output.contains("Yard 11 of 11: Short hop") and output.contains("T W C . . . #")
    expect read_file("my.yards") == short_hop
  })
}

test "a keep is in the file once it's confirmed, beside what others have put there" with scenarios {
  with_game(() => {
    game = start_command("my.yards")
    wait(1s)
    write_file("my.yards", both)
    game.type_text(keeping("Mine"))
    wait(1s)
    expect last_reply(game.stdout()) == "Kept as yard 11: Mine"
    expect run_command("my.yards", input: "yards").stdout
      .ends_with("  11  Short hop\n  12  There and back\n  13  Mine\n\n")

    write_file("my.yards", "to do")
    game.type_text("keep Mine\n")
    game.close_input()
    expect game.wait_for_exit(1m) == 0
    expect last_reply(game.stdout()) == "Not kept, because the file now has a mistake on line 1."
  })
}

test "sittings that keep and mirror at the same time lose none of their yards" with scenarios {
  with_game(() => {
    titles: List<Text> = ["Ann's", "Bob's", "Cy's", "Di's"]
    inputs = titles[..3].map(title => keeping(title)) + ["mirror Di's\n"]
    simulate(only: [], () => {
      results = tasks.map(inputs, input => run_command("my.yards", input: input))
      for result in results { expect last_reply(result.stdout).starts_with("Kept as yard") }
    })

    expect yard_file.read(read_file("my.yards") else "").map(each => each.title).sorted() == titles
  })
}

const clash = "Not kept, because the file now has a different yard with that title."

fn start_sitting() -> HostProcess {
  game = start_command("my.yards")
  wait(1s)
  game
}

fn reply_to(game: HostProcess, lines: Str) -> Text {
  game.type_text(lines)
  wait(1s)
  last_reply(game.stdout())
}

test "a save is refused if another sitting has saved a different yard under that title"
    with scenarios {
  with_game(() => {
    first = start_sitting()
    second = start_sitting()
    expect reply_to(first, "mirror Mine\n") == "Kept as yard 11: Mine"
    saved = read_file("my.yards")

    typed = each("yard 2\nmirror Mine\n", keeping("Mine"))
    for _ in 0..2 { expect reply_to(second, typed) == clash }
    expect reply_to(second, "yard 11\n") == "The yards run from 1 to 10."
    expect read_file("my.yards") == saved

    // The player can choose another title, or start afresh and replace that yard.
    expect reply_to(second, typed.replace("Mine", "Other")) == "Kept as yard 11: Other"
    expect reply_to(start_sitting(), typed) == "Kept as yard 11: Mine"
  })
}

test "a save is refused if that yard's picture was edited during the sitting" with scenarios {
  with_game(() => {
    write_file("my.yards", both)
    game = start_sitting()
    edited = both.replace("#", "~")
    write_file("my.yards", edited)

    expect reply_to(game, keeping_or_mirroring("Short hop")) == clash
    expect read_file("my.yards") == edited
    _ = reply_to(game, "yard 11\n")
    expect game.stdout().contains("T W C . . . #")
  })
}

test "the other refusals come before that for a different yard in the file" with scenarios {
  with_game(() => {
    game = start_sitting()
    write_file("my.yards", short_hop)
    expect reply_to(game, "yard 9\nmirror Short hop\n").ends_with("the flipped solution loses.")
    expect reply_to(game, "build\nkeep Short hop\n") == "Only a draft whose plan wins can be kept."
    expect reply_to(game, "yard 1\nmirror Short hop\n") == clash

    write_file("my.yards", "{both}to do\n")
    expect reply_to(game, "mirror Short hop\n")
      == "Not kept, because the file now has a mistake on line 24."
  })
}

test "of two sittings that save different yards under one new title, one is confirmed"
    with scenarios {
  with_game(() => {
    games = [start_sitting(), start_sitting()]
    simulate(only: [], () => {
      games[0].type_text(keeping("Mine"))
      games[1].type_text("mirror Mine\n")
      for game in games { game.close_input() }
      for game in games { expect game.wait_for_exit(1m) == 0 }
    })

    replies = games.map(game => Text(last_reply(game.stdout())))
    expect replies.sorted() == ["Kept as yard 11: Mine", clash]
    row = if replies[0] == clash { ". C . X . T ." } else { ". T . X . C ." }
    expect (read_file("my.yards") else "").contains(row)
  })
}

test "whatever fails during a save, the file is whole and agrees with the reply" with scenarios {
  with_game(() => {
    typed = keeping_or_mirroring("Mine")
    write_file("new.yards", short_hop)
    _ = run_command("new.yards", input: typed)
    write_file("my.yards", short_hop)
    output = simulate(() => run_command("my.yards", input: typed)).stdout
    if output.contains("can't be saved") { expect read_file("my.yards") == short_hop }

    power_loss()
    is_new = read_file("my.yards") == read_file("new.yards")
    expect is_new or read_file("my.yards") == short_hop
    if output.contains("Kept as yard 12") { expect is_new }
  })
}

test "a save that fails and is undone takes no other sitting's yard with it" with scenarios {
  with_game(() => {
    if each(false, true) { write_file("my.yards", short_hop) }
    (failing_change, operation) = (each(0..8), each(1..=50))
    scenarios.main_host().edit_disk(disk => { disk.failing_changes = [failing_change] })
    (_, other) = sim.pause_at_file_operation(
      operation,
      100ms,
      () => run_command("my.yards", input: "mirror Mine\n"),
      _ => run_command("my.yards", input: "mirror Yours\n"),
    )

    if operation == 50 { expect other is none }  // So no operation was left out.
    if other is some(result) and result.stdout.contains("Kept as yard") {
      expect (read_file("my.yards") else "").contains("title Yours\n")
    }
  })
}

test "mirror changes only its own title in the file, and nothing if it's refused" with scenarios {
  with_game(() => {
    write_file("my.yards", "\n{both}")
    _ = run_command(
      "my.yards",
      input: "yard 9\nmirror Short hop\nyard 1\nbuild\nmirror Short hop\n",
    )
    expect read_file("my.yards") == "\n{both}"

    _ = run_command("my.yards", input: "yard 11\nmirror Short hop\n")
    image = short_hop.replace("T W C . . . #", "# . . . C W T").replace("east", "west")
    expect read_file("my.yards") == both.replace(short_hop, image)

    _ = run_command("my.yards", input: "yard 11\nmirror Short hop\n")
    expect read_file("my.yards") == both
  })
}

const not_utf8 = "The title isn't UTF-8 text."

test "titles in Latin-1 or Windows-1251 are refused, and make no file" with scenarios {
  with_game(() => {
    latin = concat(["mirror Caf", [0xe9], "\nyard 2\nmirror Caf", [0xe8], "\n"])
    cyrillic = concat([
      "build\nthrow 12 e\ndeclare 7 X e\nkeep ",
      [0xcf, 0xf0, 0xf3, 0xe4],
      "\nput a1 ~\nkeep ",
      [0xcc, 0xee, 0xf1, 0xf2],
      "\n",
    ])

    output = run_command("my.yards", input: concat([each(latin, cyrillic), "yard 11\n"])).stdout
    expect output.count("\n\n{not_utf8}\n\n") == 2
    expect last_reply(output) == "The yards run from 1 to 10."
    expect read_file("my.yards") is none
  })
}

// Whole characters, and now and then a stray byte, half a character or a surrogate.
fn random_title(edit rng: random.Rng) -> List<u8> {
  good = ["a", "Z", " ", "\u{a0}", "é", "e\u{301}", "\u{fffd}", "\u{200d}", "\u{feff}", "😀"]
  var pieces = List.filled_by(rng.below(6), _ => match rng.below(24) {
    0 | 1 => concat([[u8(0x80 + rng.below(0x80))]])
    2 => copy "😀".bytes[..1 + rng.below(3)]
    3 => concat([[0xed, 0xa0, 0x80]])
    else => copy good[rng.below(good.size)].bytes
  })

  pieces.insert(rng.below(pieces.size + 1), copy "x".bytes)
  pieces.join([])
}

test "whatever bytes are typed as a title, a yard gets exactly those, trimmed, or is refused"
    with scenarios {
  with_game(() => {
    (opening, verb) = each(("", "mirror"), ("build\nthrow 12 e\ndeclare 7 X e\n", "keep"))
    var rng = random.new(6), input = copy opening.bytes
    var titles = List<Text>(), replies = List<Text>()
    for _ in 0..300 {
      typed = random_title(edit rng)
      input.append(concat(["{verb} ", typed, "\n"]))
      if typed.utf8() is some(text) {
        title = Text(unicode.trim(text))
        titles.push_unique(title)
        replies.push("Kept as yard {11 + (titles.find(title) else panic("it's there"))}: {title}")
      } else {
        replies.push(not_utf8)
      }
    }

    expect titles.size >= 50 and replies.count(reply => reply == not_utf8) >= 50
    output = run_command("my.yards", input: input).stdout
    expect output.lines().filter(line => not line.is_empty()).last_items(300)
      == replies.map(reply => reply[..])
    expect yard_file.read(read_file("my.yards") else "").map(each => each.title) == titles
  })
}
