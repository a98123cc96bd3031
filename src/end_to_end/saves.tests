// One sitting saves to a file, which may be edited meanwhile, on a disk that may fail.
import server/scenarios { power_loss, read_file, run_command, set_disk_fault, write_file }
import /src/main { with_game }
import /src/yard_file { both, short_hop }
import ./player { clash, keeping, reply_to, start_sitting }

// The two ways to make an own yard.
fn keeping_or_mirroring(title: Str) -> Text { each(keeping(title), "mirror {title}\n") }

test "a keep is in the file once it's confirmed, beside what others have put there" with scenarios {
  with_game(() => {
    game = start_sitting()
    write_file("my.yards", both)
    expect reply_to(game, keeping("Mine")) == "Kept as yard 11: Mine"
    expect run_command("my.yards", input: "yards").stdout
      .ends_with("  11  Short hop\n  12  There and back\n  13  Mine\n\n")

    write_file("my.yards", "to do")
    expect reply_to(game, "keep Mine\n")
      == "Not kept, because the file now has a mistake on line 1."
    game.close_input()
    expect game.wait_for_exit(1m) == 0
  })
}

test "mirror changes only its own title in the file, and nothing if it's refused" with scenarios {
  with_game(() => {
    write_file("my.yards", "\n{both}")
    _ = run_command(
      "my.yards",
      input: "yard 9\nmirror Short hop\nyard 1\nbuild\nmirror Short hop\n",
    )
    expect read_file("my.yards") == "\n{both}"

    _ = run_command("my.yards", input: "yard 11\nmirror Short hop\n")
    image = short_hop.replace("T W C . . . #", "# . . . C W T").replace("east", "west")
    expect read_file("my.yards") == both.replace(short_hop, image)

    _ = run_command("my.yards", input: "yard 11\nmirror Short hop\n")
    expect read_file("my.yards") == both
  })
}

test "a save is refused if that yard's picture was edited during the sitting" with scenarios {
  with_game(() => {
    write_file("my.yards", both)
    game = start_sitting()
    edited = both.replace("#", "~")
    write_file("my.yards", edited)

    expect reply_to(game, keeping_or_mirroring("Short hop")) == clash
    expect read_file("my.yards") == edited
    _ = reply_to(game, "yard 11\n")
    expect game.stdout().contains("T W C . . . #")
  })
}

test "the other refusals come before that for a different yard in the file" with scenarios {
  with_game(() => {
    game = start_sitting()
    write_file("my.yards", short_hop)
    expect reply_to(game, "yard 9\nmirror Short hop\n").ends_with("the flipped solution loses.")
    expect reply_to(game, "build\nkeep Short hop\n") == "Only a draft whose plan wins can be kept."
    expect reply_to(game, "yard 1\nmirror Short hop\n") == clash

    write_file("my.yards", "{both}to do\n")
    expect reply_to(game, "mirror Short hop\n")
      == "Not kept, because the file now has a mistake on line 24."
  })
}

test "a keep or a mirror that can't be saved is refused, and changes nothing" with scenarios {
  with_game(() => {
    write_file("my.yards", short_hop)
    set_disk_fault(each(scenarios.DiskFault.full, scenarios.DiskFault.error))
    typed = keeping_or_mirroring(each("Mine", "Short hop"))
    output = run_command("my.yards", input: typed + "yard 11\n").stdout
    expect output.contains("\n\nNot kept, because the file can't be saved: ")
    expect output.contains("Yard 11 of 11: Short hop") and output.contains("T W C . . . #")
    expect read_file("my.yards") == short_hop
  })
}

test "whatever fails during a save, the file is whole and agrees with the reply" with scenarios {
  with_game(() => {
    typed = keeping_or_mirroring("Mine")
    write_file("new.yards", short_hop)
    _ = run_command("new.yards", input: typed)
    write_file("my.yards", short_hop)
    output = simulate(() => run_command("my.yards", input: typed)).stdout
    if output.contains("can't be saved") { expect read_file("my.yards") == short_hop }

    power_loss()
    is_new = read_file("my.yards") == read_file("new.yards")
    expect is_new or read_file("my.yards") == short_hop
    if output.contains("Kept as yard 12") { expect is_new }
  })
}
