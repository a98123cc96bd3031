import random
import ./calendar
import ./grid
import ./model { Outcome, World }
import ./narrator
import ./play_reply { PlayReply }
import ./sketch
import ./ten_yards

// Returns the reply to the last line.
fn Game.after(edit self, lines: [Str]) -> Text {
  var reply = ""
  for line in lines { reply = @respond(line) }
  reply
}

fn Game.follow_solution(edit self) -> Text { @after(@respond("solution").lines()) }

test "typing each solution as it's shown wins the whole game" {
  var game = Game()
  for _ in 1..ten_yards.all.size {
    expect game.follow_solution().ends_with("Type next for the next yard.")
    _ = game.respond("next")
  }

  expect game.follow_solution().ends_with("you were never late at all.")
  expect game.respond("yards").count("(won)") == ten_yards.all.size
  expect game.respond("next") == "The yards run from 1 to 10."
}

test "the solution wins for a player who has already tried something else" {
  var game = Game()
  _ = game.after(["throw 13 east", "declare 8 X east"])
  expect game.follow_solution().contains("YOU WIN!")

  _ = game.after(["yard 2", "place e4 /"])
  expect game.follow_solution().contains("YOU WIN!")
}

test "only a win marks a yard as won" {
  var game = Game()
  expect game.after(["throw 13 e", "declare 7 X e", "play"]).contains("REJECTED")
  expect game.after(["retract 7 X e", "declare 8 X e", "play"]).contains("MISSED")
  expect not game.respond("yards").contains("(won)")

  _ = game.respond("yard 10")
  expect game.follow_solution().ends_with("Type yards to see which are left.")
  expect game.respond("yards").ends_with("   9  Two-way traffic\n> 10  Three's a crowd (won)")
}

test "a plan is kept while the player visits another yard, until it's cleared" {
  var game = Game()
  plan = game.after(["yard 3", "place f5 /", "throw 12 e", "declare 9 X n", "declare 5 X s"])
  expect plan == """
    Throw:      Fri 12, east
    Deflectors: f5 /, 1 in hand
    Declared:   Fri 5, hoop X heading south
                Tue 9, hoop X heading north
    """
  expect game.after(["yard 1", "clear", "yard 3"]).ends_with(plan)
  expect game.respond("clear")
    .ends_with("Throw:      not chosen\nDeflectors: 2 in hand\nDeclared:   nothing")
}

test "a refused command is explained, and changes nothing" {
  var game = Game()
  before = game.respond("look")
  expect game.respond("play") == "Choose a throw first, as in: throw 12 east"
  expect game.respond("place a1 /") == "You have no deflector to place."
  expect game.respond("declare 7 Y e") == "This yard has no such hoop."
  expect game.respond("yard {each(0, 11, Int.min_value())}") == "The yards run from 1 to 10."
  expect game.respond("look") == before
}

test "hints come one at a time, for each yard" {
  var game = Game()
  expect game.respond("hint").starts_with("Hint 1 of 2: ")
  expect game.after(["hint", "hint"]).starts_with("Hint 2 of 2: ")
  expect game.after(["yard {each(2..=10)}", "hint"]).starts_with("Hint 1 of 2: ")
}

test "the draft is a copy of a yard and its plan, which lasts until the next build" {
  var game = Game()
  expect game.respond("draft") == "There's no draft yet. Type build to start one."

  yard = game.after(["yard 3", "throw 12 e", "declare 5 X s", "place f5 /"])
  expect game.respond("build") == "Draft\n\n{yard}"

  draft = game.respond("remove f5")
  expect game.respond("yard 3").ends_with(yard)
  expect game.after(["clear", "draft"]) == "Draft\n\n{draft}"
  expect game.respond(each("build", "look")) == "Draft\n\n{draft}"
  expect game.after(["yard 1", "build", "yard 2", "draft"]).contains(". T . X . C .")
}

test "a win in the draft marks nothing, and the list of yards leaves it out" {
  var game = Game()
  yards = game.respond("yards")
  expect game.after(["build", "throw 12 e", "declare 7 X e", "play"])
    .ends_with("agrees with itself.\nTo keep this yard, type keep and a title.")
  expect game.respond("yards") == yards.replace(">", " ")
}

test "the draft has no hint, solution or next yard" {
  var game = Game()
  draft = game.respond("build")
  expect game.respond(each("hint", "solution", "next")) == "That doesn't work in the draft."
  expect game.respond("yard 11") == "The yards run from 1 to 10."
  expect game.respond("look") == draft
}

test "only the draft can be edited" {
  var game = Game()
  yard = game.respond("look")
  _ = game.after(["build", "put a1 #", "allow 3", "yard 1"])
  expect game.respond(each("put c4 #", "allow 2"))
    == "That only works in the draft. Type build or draft."
  expect game.respond("look") == yard
}

test "a refused edit is explained" {
  var game = Game()
  _ = game.after(["yard 3", `place f1 \`, "build"])
  expect game.respond(each("put f1 #", "put c1 ~", "put d5 T"))
    == "That square holds you, the catcher or one of your deflectors."
  expect game.respond("allow 0") == "Remove some of your deflectors first."
}

fn Game.build_a_win(edit self) { _ = @after(sketch.opening) }

test "only a draft whose plan wins is kept" {
  var game = Game()
  game.build_a_win()
  _ = game.respond(each("clear", "put e3 ~", "retract 7 X e", "declare 1 X n"))
  expect game.respond("keep Wet") == "Only a draft whose plan wins can be kept."

  _ = game.after(["yard 1", "throw 12 e", "declare 7 X e"])
  expect game.respond("keep Wet") == "That only works in the draft. Type build or draft."
  expect game.respond("yard 11") == "The yards run from 1 to 10."
}

test "a kept yard has an empty plan, one hint, and the draft's plan in order as its solution" {
  var game = Game()
  _ = game.after(["yard 10", "build", "allow 3", "declare 11 X n", "declare 7 X s", "place f4 /"])
  _ = game.after(["declare 9 X w", "throw 13 s", `place e2 \`, "place a4 /", "play"])
  expect game.respond("keep Crowd") == "Kept as yard 11: Crowd"
  expect game.respond("look").starts_with("Draft\n")

  empty = game.respond("clear")
  _ = game.respond("put a3 #")
  expect game.respond("yard 11") == "Yard 11 of 11: Crowd\n\n{empty}"
  expect game.respond("yards").ends_with("  10  Three's a crowd\n> 11  Crowd")
  expect game.after(["hint", "hint"]) == "Hint 1 of 1: Throw south on Sat 13."
  expect game.respond("solution").lines().map(line => line.trim()) == [
    "clear",
    "place a4 /",
    `place e2 \`,
    "place f4 /",
    "throw 13 south",
    "declare 7 X south",
    "declare 9 X west",
    "declare 11 X north",
    "play",
  ]
}

test "keeping under exactly an own yard's title starts that yard afresh" {
  var game = Game()
  game.build_a_win()
  _ = game.after(["keep Hop", "keep Skip", "yard 11"])
  expect game.follow_solution().contains("YOU WIN!")
  expect game.after(["draft", "put a1 #", "keep Hop"]) == "Kept as yard 11: Hop"
  expect game.respond("keep hop") == "Kept as yard 13: hop"
  expect game.respond("yards").ends_with("  11  Hop\n  12  Skip\n  13  hop")
  expect game.respond("yard 11") == "Yard 11 of 13: Hop\n\n{game.after(["draft", "clear"])}"
}

test "the title of one of the game's ten replaces nothing" {
  var game = Game()
  game.build_a_win()
  expect game.after(["put a1 #", "keep Last Tuesday"]) == "Kept as yard 11: Last Tuesday"
  expect game.after(["put a2 #", "keep Last Tuesday"]) == "Kept as yard 11: Last Tuesday"
  expect not game.respond("yard 1").has('#')
}

test "an own yard counts toward winning every yard" {
  var game = Game()
  game.build_a_win()
  _ = game.after(["keep Mine", "yard 1"])
  for _ in 1..=10 {
    expect game.follow_solution().ends_with("Type next for the next yard.")
    _ = game.respond("next")
  }

  expect game.follow_solution().ends_with("you were never late at all.")
}

test "mirror flips the yard's solution, and leaves the player's plan, place and draft alone" {
  var game = Game()
  draft = game.after(["build", "put a5 #", "look"])
  yard = game.after(["yard 2", "place g5 /", "throw 14 s", "look"])
  expect game.respond("mirror Other side") == "Kept as yard 11: Other side"
  expect game.respond("look") == yard.replace("of 10", "of 11")
  expect game.respond("draft") == draft

  expect game.respond("yard 11").contains("4  . . . . X . T")
  expect game.respond("hint") == "Hint 1 of 1: Throw west on Sat 13."
  expect game.respond("solution").lines().map(line => line.trim())
    == ["clear", `place b4 \`, "throw 13 west", "declare 3 X west", "play"]
}

test "mirroring an own yard under its own title starts it afresh, the other way round" {
  var game = Game()
  first = game.after(["yard {each(1..=8)}", "mirror Hop", "mirror Skip", "yard 11"])
  solution = game.respond("solution")
  expect game.follow_solution().contains("YOU WIN!")

  expect game.respond("mirror Hop") == "Kept as yard 11: Hop"
  expect game.respond("yards").ends_with("> 11  Hop\n  12  Skip")
  expect game.respond("look") != first
  expect game.follow_solution().contains("YOU WIN!")

  expect game.after(["mirror Hop", "look"]) == first
  expect game.respond("solution") == solution
}

test "a refused mirror is explained, and replaces nothing" {
  var game = Game()
  mine = game.after(["mirror Mine", "yard 11"])
  expect game.after(["yard {each(9, 10)}", "mirror Mine"])
    == "Not kept, because knocks still turn right, so the flipped solution loses."
  expect game.after(["yard 2", "build", "mirror Mine"]) == game.respond("hint")
  expect game.respond("yard 11") == mine
}

// A generated letter would seldom be a hoop's, so those come from a short list.
type Step = order(Command) | declare(calendar.Day, Bool, grid.Heading) | throw_and_play(plan.Throw)

fn Game.take_step(edit self, step: Step) -> Text {
  match step {
    :order(order) => @obey(order)
    :declare(day, is_x, heading) =>
      @respond("declare {day} {if is_x { "X" } else { "Y" }} {heading.name}")
    :throw_and_play(throw) => @after(["throw {throw.day} {throw.heading.name}", "play"])
  }
}

test "any sitting's replies fit an 80-column screen" (first_yard: u8, steps: List<Step>) {
  var game = Game()
  var replies: List<Text> = [game.opening(), game.obey(:yard(1 + first_yard % 10))]
  for step in steps { replies.push(game.take_step(step)) }

  for line in replies.join("\n").lines() { expect line.char_count() <= 80 }
}

test "a title is confirmed whole, however many bytes it takes" {
  var game = Game()
  title = "a日😀aa日日😀aaa😀é😀😀aaé😀日😀日aéééé"
  expect game.respond("mirror {title}") == "Kept as yard 11: {title}"
}

test "a title that can't be seen is refused, wherever the player is" {
  var game = Game()
  _ = game.after(each(["yard 1"], ["yard 9"], ["build"]))
  if each(false, true) { game.build_a_win() }
  yards = game.respond("yards")
  title = each("\u{200b}", "\u{feff}\u{ad} \u{2060}", "\u{3164}")
  expect game.respond("{each("keep", "mirror")} {title}") == "Give a title that can be seen."
  expect game.respond("yards") == yards
}

test "the solution wins after any sitting" (first_yard: u8, steps: List<Step>) {
  var game = Game()
  _ = game.obey(:yard(1 + first_yard % 10))
  for step in steps { _ = game.take_step(step) }

  // The draft has no solution to show.
  if game.place is :draft { _ = game.obey(:yard(1 + first_yard % 10)) }
  expect game.follow_solution().contains("YOU WIN!")
}

fn Game.play_reply(edit self) -> PlayReply { PlayReply(@respond("play")) }

// Types the world's plan, and plays it.
fn Game.play_world(edit self, world: World) -> PlayReply {
  for line in narrator.commands(world) { _ = @respond(line) }
  @play_reply()
}

// A world's yard may have no solution, and only the draft can hold such a yard.
fn drafting(world: World) -> Game {
  Game { attempts: [], draft: Plan(world.yard()), place: :draft }
}

// Plays the world in a game that has only its yard: as a puzzle if the model's plan wins, and else
// as the draft. The list of arrivals, the closing words and the mark for a win all have to be the
// model's.
fn compare_verdicts(world: World, outcome: Outcome) -> PlayReply {
  is_won = world.ruling(outcome) is :won
  var game = if is_won { Game { attempts: [Attempt(puzzle_for(world))] } } else { drafting(world) }
  reply = game.play_world(world)
  onward = if is_won {
    " That's every yard. The catcher says that you were never late at all."
  } else {
    ""
  }

  expect reply.ledger == narrator.ledger(world, outcome)
  expect reply.conclusion == narrator.conclusion(world, outcome) + onward
  expect game.respond("yards").contains("(won)") == is_won

  // A ball from nowhere can help, but nobody wins by having one caught.
  if is_won { expect narrator.thrown_ball_is_caught(world, outcome) }
  reply
}

fn puzzle_for(world: World) -> Winnable {
  puzzles.from_plan("First", model.plan_for(world)) else panic("the world wins")
}

test "the list of arrivals and the verdict that the player reads are the model's" {
  var wins = 0
  model.each_world(5000, (world, outcome) => {
    if compare_verdicts(world, outcome).conclusion.contains("YOU WIN!") { wins += 1 }
  })

  expect wins >= 20
}

test "the verdict is the model's for an arrival on any day of the calendar" {
  var months = Set<Text>()
  model.each_day_declared(100, (world, outcome) => {
    reply = compare_verdicts(world, outcome)
    for month in ["January", "March"] {
      if reply.conclusion.contains(month) { months.add(month) }
    }
  })

  // The contradictions have to reach past both ends of the calendar.
  expect months.size == 2
}

test "a win says how many of its balls were never thrown" {
  model.each_looped_world(300, (world, outcome) => {
    expect compare_verdicts(world, outcome).conclusion.contains("YOU WIN!")
  })
}

// A random loss is played in the draft, which has no mark to give. These are in yards that do.
test "a yard is marked as won exactly when the model's plan wins there" {
  var wins = 0, misses = 0, rejections = 0
  for at, puzzle in ten_yards.all {
    solved = model.world_for(puzzle.solved() else panic("it wins"))
    model.each_plan_near(solved, (world, outcome) => {
      var game = Game()
      _ = game.respond("yard {at + 1}")
      expect game.play_world(world).conclusion.starts_with(narrator.conclusion(world, outcome))

      ruling = world.ruling(outcome)
      expect game.respond("yards").count("(won)") == Int(ruling is :won)
      match ruling {
        :won => wins += 1
        :missed => misses += 1
        :rejected(_, _, _) => rejections += 1
      }
    })
  }

  expect wins >= 10 and misses >= 50 and rejections >= 200
}

test "the diary and the pictures show all that each of the model's balls does, and no more" {
  model.each_world(2000, (world, outcome) => {
    var game = drafting(world)
    reply = game.play_world(world)
    stories = reply.stories()
    thrown = narrator.thrown_stories(world, outcome)
    expect stories.first_items(thrown.size) == thrown
    expect stories.sorted() == narrator.all_stories(world, outcome).sorted()
    expect reply.frames() == narrator.frames(world, outcome)
  })
}

test "after any edits, the draft looks and plays as the model's does" {
  var rng = random.new(1)
  for _ in 0..100 {
    var game = Game(), model_draft = sketch.first()
    var shown = game.after(sketch.opening)
    for _ in 0..60 {
      stroke = model_draft.scribble(edit rng)

      // A refusal is one line, and changes nothing.
      expect game.respond(stroke.line).has('\n') == stroke.is_accepted
      if not stroke.is_accepted { expect game.respond("look") == shown }

      shown = game.respond("look")
      world = model_draft.world
      for sight in model_draft.sights() { expect shown.contains(sight) }
      expect shown.count("a hoop") == world.shifts.size

      reply = game.play_reply()
      outcome = world.run()
      expect reply.ledger == narrator.ledger(world, outcome)
      expect reply.conclusion.starts_with(narrator.conclusion(world, outcome))
      expect reply.frames() == narrator.frames(world, outcome)
    }
  }
}

test "a draft is kept exactly when the model's wins, and then its solution wins too" {
  var rng = random.new(2), kept = 0, refused = 0
  for _ in 0..100 {
    var game = Game(), model_draft = sketch.first()
    game.build_a_win()
    for _ in 0..20 {
      _ = game.respond(model_draft.scribble(edit rng).line)
      world = model_draft.world
      is_kept = game.respond("keep Mine") == "Kept as yard 11: Mine"
      expect is_kept == (world.ruling(world.run()) is :won)
      if not is_kept {
        refused += 1
        continue
      }

      kept += 1
      played = game.play_reply()
      _ = game.respond("yard 11")
      expect game.follow_solution().contains("YOU WIN!")
      expect game.play_reply().film == played.film
      _ = game.respond("draft")
    }
  }

  expect kept >= 100 and refused >= 100
}

// Mirrors a world that wins, as an own yard, and then its image. Returns whether it has an image.
fn compare_mirrors(world: World) -> Bool {
  var game = Game()
  _ = game.add_own(puzzle_for(world))
  _ = game.respond("yard 11")
  before = copy game.attempts

  flipped = world.flipped()
  has_image = flipped.ruling(flipped.run()) is :won
  expect (game.respond("mirror Image") == "Kept as yard 12: Image") == has_image
  expect game.attempts.size == 11 + Int(has_image) and game.attempts[..11] == before
  if not has_image { return false }

  image = game.attempts[11].puzzle
  expect image.yard == flipped.yard()
  expect image.solution.sorted() == narrator.commands(flipped).sorted()

  expect game.after(["yard 12", "mirror First"]) == "Kept as yard 11: First"
  expect game.attempts[..11] == before
  true
}

test "a random win without a knock is mirrored as the model's is, and mirrors back" {
  var wins = 0
  model.each_world(30_000, (world, outcome) => {
    if world.ruling(outcome) is :won and not outcome.sightings.any(each => each.is_knocked) {
      expect compare_mirrors(world)
      wins += 1
    }
  })

  expect wins >= 100
}

// Hardly any random win has a knock, so these start from the game's yards that rely on one.
test "a win with a knock is mirrored exactly when the model's image wins" {
  var rng = random.new(4), kept = 0, refused = 0
  for puzzle in ten_yards.all[5..] {
    for _ in 0..50 {
      solved = puzzle.solved() else panic("it wins")
      var model_draft = sketch.Sketch { world: model.world_for(solved), allowance: 9 }
      while model_draft.world.ruling(model_draft.world.run()) is :won {
        if compare_mirrors(model_draft.world) { kept += 1 } else { refused += 1 }
        _ = model_draft.scribble(edit rng)
      }
    }
  }

  expect kept >= 200 and refused >= 100
}
