// Worked examples of `keep` and `mirror`, with no file.

test "only a draft whose plan wins is kept" {
  var game = Game()
  game.build_a_win()
  _ = game.respond(each("clear", "put e3 ~", "retract 7 X e", "declare 1 X n"))
  expect game.respond("keep Wet") == "Only a draft whose plan wins can be kept."

  _ = game.after(["yard 1", "throw 12 e", "declare 7 X e"])
  expect game.respond("keep Wet") == "That only works in the draft. Type build or draft."
  expect game.respond("yard 11") == "The yards run from 1 to 10."
}

test "a kept yard has an empty plan, one hint, and the draft's plan in order as its solution" {
  var game = Game()
  _ = game.after(["yard 10", "build", "allow 3", "declare 11 X n", "declare 7 X s", "place f4 /"])
  _ = game.after(["declare 9 X w", "throw 13 s", `place e2 \`, "place a4 /", "play"])
  expect game.respond("keep Crowd") == "Kept as yard 11: Crowd"
  expect game.respond("look").starts_with("Draft\n")

  empty = game.respond("clear")
  _ = game.respond("put a3 #")
  expect game.respond("yard 11") == "Yard 11 of 11: Crowd\n\n{empty}"
  expect game.respond("yards").ends_with("  10  Three's a crowd\n> 11  Crowd")
  expect game.after(["hint", "hint"]) == "Hint 1 of 1: Throw south on Sat 13."
  expect game.respond("solution").lines().map(line => line.trim()) == [
    "clear",
    "place a4 /",
    `place e2 \`,
    "place f4 /",
    "throw 13 south",
    "declare 7 X south",
    "declare 9 X west",
    "declare 11 X north",
    "play",
  ]
}

test "keeping under exactly an own yard's title starts that yard afresh" {
  var game = Game()
  game.build_a_win()
  _ = game.after(["keep Hop", "keep Skip", "yard 11"])
  expect game.follow_solution().contains("YOU WIN!")
  expect game.after(["draft", "put a1 #", "keep Hop"]) == "Kept as yard 11: Hop"
  expect game.respond("keep hop") == "Kept as yard 13: hop"
  expect game.respond("yards").ends_with("  11  Hop\n  12  Skip\n  13  hop")
  expect game.respond("yard 11") == "Yard 11 of 13: Hop\n\n{game.after(["draft", "clear"])}"
}

test "the title of one of the game's ten replaces nothing" {
  var game = Game()
  game.build_a_win()
  expect game.after(["put a1 #", "keep Last Tuesday"]) == "Kept as yard 11: Last Tuesday"
  expect game.after(["put a2 #", "keep Last Tuesday"]) == "Kept as yard 11: Last Tuesday"
  expect not game.respond("yard 1").has('#')
}

test "an own yard counts toward winning every yard" {
  var game = Game()
  game.build_a_win()
  _ = game.after(["keep Mine", "yard 1"])
  for _ in 1..=10 {
    expect game.follow_solution().ends_with("Type next for the next yard.")
    _ = game.respond("next")
  }

  expect game.follow_solution().ends_with("you were never late at all.")
}

test "mirror flips the yard's solution, and leaves the player's plan, place and draft alone" {
  var game = Game()
  draft = game.after(["build", "put a5 #", "look"])
  yard = game.after(["yard 2", "place g5 /", "throw 14 s", "look"])
  expect game.respond("mirror Other side") == "Kept as yard 11: Other side"
  expect game.respond("look") == yard.replace("of 10", "of 11")
  expect game.respond("draft") == draft

  expect game.respond("yard 11").contains("4  . . . . X . T")
  expect game.respond("hint") == "Hint 1 of 1: Throw west on Sat 13."
  expect game.respond("solution").lines().map(line => line.trim())
    == ["clear", `place b4 \`, "throw 13 west", "declare 3 X west", "play"]
}

test "mirroring an own yard under its own title starts it afresh, the other way round" {
  var game = Game()
  first = game.after(["yard {each(1..=8)}", "mirror Hop", "mirror Skip", "yard 11"])
  solution = game.respond("solution")
  expect game.follow_solution().contains("YOU WIN!")

  expect game.respond("mirror Hop") == "Kept as yard 11: Hop"
  expect game.respond("yards").ends_with("> 11  Hop\n  12  Skip")
  expect game.respond("look") != first
  expect game.follow_solution().contains("YOU WIN!")

  expect game.after(["mirror Hop", "look"]) == first
  expect game.respond("solution") == solution
}

test "a refused mirror is explained, and replaces nothing" {
  var game = Game()
  mine = game.after(["mirror Mine", "yard 11"])
  expect game.after(["yard {each(9, 10)}", "mirror Mine"])
    == "Not kept, because knocks still turn right, so the flipped solution loses."
  expect game.after(["yard 2", "build", "mirror Mine"]) == game.respond("hint")
  expect game.respond("yard 11") == mine
}

test "a title is confirmed whole, however many bytes it takes" {
  var game = Game()
  title = "a日😀aa日日😀aaa😀é😀😀aaé😀日😀日aéééé"
  expect game.respond("mirror {title}") == "Kept as yard 11: {title}"
}

test "a title that can't be seen is refused, wherever the player is" {
  var game = Game()
  _ = game.after(each(["yard 1"], ["yard 9"], ["build"]))
  if each(false, true) { game.build_a_win() }
  yards = game.respond("yards")
  title = each("\u{200b}", "\u{feff}\u{ad} \u{2060}", "\u{3164}")
  expect game.respond("{each("keep", "mirror")} {title}") == "Give a title that can be seen."
  expect game.respond("yards") == yards
}
