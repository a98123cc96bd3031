// The specs could share a mistake with the code. So these type random yards, plans and edits into
// the game, and compare its replies with those of models that share nothing with either.
import random
import /src/model { Outcome, World }
import /src/narrator
import /src/play_reply { PlayReply }
import /src/sketch

fn Game.play_reply(edit self) -> PlayReply { PlayReply(@respond("play")) }

// Types the world's plan, and plays it.
fn Game.play_world(edit self, world: World) -> PlayReply {
  for line in narrator.commands(world) { _ = @respond(line) }
  @play_reply()
}

// A world's yard may have no solution, and only the draft can hold such a yard.
fn drafting(world: World) -> Game {
  Game { attempts: [], draft: Plan(world.yard()), place: :draft }
}

// Plays the world in a game that has only its yard: as a puzzle if the model's plan wins, and else
// as the draft. The list of arrivals, the closing words and the mark for a win all have to be the
// model's.
fn compare_verdicts(world: World, outcome: Outcome) -> PlayReply {
  is_won = world.ruling(outcome) is :won
  var game = if is_won { Game { attempts: [Attempt(puzzle_for(world))] } } else { drafting(world) }
  reply = game.play_world(world)
  onward = if is_won {
    " That's every yard. The catcher says that you were never late at all."
  } else {
    ""
  }

  expect reply.ledger == narrator.ledger(world, outcome)
  expect reply.conclusion == narrator.conclusion(world, outcome) + onward
  expect game.respond("yards").contains("(won)") == is_won

  // A ball from nowhere can help, but nobody wins by having one caught.
  if is_won { expect narrator.thrown_ball_is_caught(world, outcome) }
  reply
}

fn puzzle_for(world: World) -> Winnable {
  puzzles.from_plan("First", model.plan_for(world)) else panic("the world wins")
}

test "the list of arrivals and the verdict that the player reads are the model's" {
  var wins = 0
  model.each_world(5000, (world, outcome) => {
    if compare_verdicts(world, outcome).conclusion.contains("YOU WIN!") { wins += 1 }
  })

  expect wins >= 20
}

test "the verdict is the model's for an arrival on any day of the calendar" {
  var months = Set<Text>()
  model.each_day_declared(100, (world, outcome) => {
    reply = compare_verdicts(world, outcome)
    for month in ["January", "March"] {
      if reply.conclusion.contains(month) { months.add(month) }
    }
  })

  // The contradictions have to reach past both ends of the calendar.
  expect months.size == 2
}

test "a win says how many of its balls were never thrown" {
  model.each_looped_world(300, (world, outcome) => {
    expect compare_verdicts(world, outcome).conclusion.contains("YOU WIN!")
  })
}

// A random loss is played in the draft, which has no mark to give. These are in yards that do.
test "a yard is marked as won exactly when the model's plan wins there" {
  var wins = 0, misses = 0, rejections = 0
  for at, puzzle in ten_yards.all {
    solved = model.world_for(puzzle.solved() else panic("it wins"))
    model.each_plan_near(solved, (world, outcome) => {
      var game = Game()
      _ = game.respond("yard {at + 1}")
      expect game.play_world(world).conclusion.starts_with(narrator.conclusion(world, outcome))

      ruling = world.ruling(outcome)
      expect game.respond("yards").count("(won)") == Int(ruling is :won)
      match ruling {
        :won => wins += 1
        :missed => misses += 1
        :rejected(_, _, _) => rejections += 1
      }
    })
  }

  expect wins >= 10 and misses >= 50 and rejections >= 200
}

test "the diary and the pictures show all that each of the model's balls does, and no more" {
  model.each_world(2000, (world, outcome) => {
    var game = drafting(world)
    reply = game.play_world(world)
    stories = reply.stories()
    thrown = narrator.thrown_stories(world, outcome)
    expect stories.first_items(thrown.size) == thrown
    expect stories.sorted() == narrator.all_stories(world, outcome).sorted()
    expect reply.frames() == narrator.frames(world, outcome)
  })
}

test "after any edits, the draft looks and plays as the model's does" {
  var rng = random.new(1)
  for _ in 0..100 {
    var game = Game(), model_draft = sketch.first()
    var shown = game.after(sketch.opening)
    for _ in 0..60 {
      stroke = model_draft.scribble(edit rng)

      // A refusal is one line, and changes nothing.
      expect game.respond(stroke.line).has('\n') == stroke.is_accepted
      if not stroke.is_accepted { expect game.respond("look") == shown }

      shown = game.respond("look")
      world = model_draft.world
      for sight in model_draft.sights() { expect shown.contains(sight) }
      expect shown.count("a hoop") == world.shifts.size

      reply = game.play_reply()
      outcome = world.run()
      expect reply.ledger == narrator.ledger(world, outcome)
      expect reply.conclusion.starts_with(narrator.conclusion(world, outcome))
      expect reply.frames() == narrator.frames(world, outcome)
    }
  }
}

test "a draft is kept exactly when the model's wins, and then its solution wins too" {
  var rng = random.new(2), kept = 0, refused = 0
  for _ in 0..100 {
    var game = Game(), model_draft = sketch.first()
    game.build_a_win()
    for _ in 0..20 {
      _ = game.respond(model_draft.scribble(edit rng).line)
      world = model_draft.world
      is_kept = game.respond("keep Mine") == "Kept as yard 11: Mine"
      expect is_kept == (world.ruling(world.run()) is :won)
      if not is_kept {
        refused += 1
        continue
      }

      kept += 1
      played = game.play_reply()
      _ = game.respond("yard 11")
      expect game.follow_solution().contains("YOU WIN!")
      expect game.play_reply().film == played.film
      _ = game.respond("draft")
    }
  }

  expect kept >= 100 and refused >= 100
}

// Mirrors a world that wins, as an own yard, and then its image. Returns whether it has an image.
fn compare_mirrors(world: World) -> Bool {
  var game = Game()
  _ = game.add_own(puzzle_for(world))
  _ = game.respond("yard 11")
  before = copy game.attempts

  flipped = world.flipped()
  has_image = flipped.ruling(flipped.run()) is :won
  expect (game.respond("mirror Image") == "Kept as yard 12: Image") == has_image
  expect game.attempts.size == 11 + Int(has_image) and game.attempts[..11] == before
  if not has_image { return false }

  image = game.attempts[11].puzzle
  expect image.yard == flipped.yard()
  expect image.solution.sorted() == narrator.commands(flipped).sorted()

  expect game.after(["yard 12", "mirror First"]) == "Kept as yard 11: First"
  expect game.attempts[..11] == before
  true
}

test "a random win without a knock is mirrored as the model's is, and mirrors back" {
  var wins = 0
  model.each_world(30_000, (world, outcome) => {
    if world.ruling(outcome) is :won and not outcome.sightings.any(each => each.is_knocked) {
      expect compare_mirrors(world)
      wins += 1
    }
  })

  expect wins >= 100
}

// Hardly any random win has a knock, so these start from the game's yards that rely on one.
test "a win with a knock is mirrored exactly when the model's image wins" {
  var rng = random.new(4), kept = 0, refused = 0
  for puzzle in ten_yards.all[5..] {
    for _ in 0..50 {
      solved = puzzle.solved() else panic("it wins")
      var model_draft = sketch.Sketch { world: model.world_for(solved), allowance: 9 }
      while model_draft.world.ruling(model_draft.world.run()) is :won {
        if compare_mirrors(model_draft.world) { kept += 1 } else { refused += 1 }
        _ = model_draft.scribble(edit rng)
      }
    }
  }

  expect kept >= 200 and refused >= 100
}
