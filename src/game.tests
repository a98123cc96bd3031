// Worked examples of a sitting, and what has to hold after any. The tests in game/ share these
// helpers.
import ./calendar
import ./grid
import ./sketch

// Returns the reply to the last line.
fn Game.after(edit self, lines: [Str]) -> Text {
  var reply = ""
  for line in lines { reply = @respond(line) }
  reply
}

fn Game.follow_solution(edit self) -> Text { @after(@respond("solution").lines()) }

fn Game.build_a_win(edit self) { _ = @after(sketch.opening) }

test "typing each solution as it's shown wins the whole game" {
  var game = Game()
  for _ in 1..ten_yards.all.size {
    expect game.follow_solution().ends_with("Type next for the next yard.")
    _ = game.respond("next")
  }

  expect game.follow_solution().ends_with("you were never late at all.")
  expect game.respond("yards").count("(won)") == ten_yards.all.size
  expect game.respond("next") == "The yards run from 1 to 10."
}

test "the solution wins for a player who has already tried something else" {
  var game = Game()
  _ = game.after(["throw 13 east", "declare 8 X east"])
  expect game.follow_solution().contains("YOU WIN!")

  _ = game.after(["yard 2", "place e4 /"])
  expect game.follow_solution().contains("YOU WIN!")
}

test "only a win marks a yard as won" {
  var game = Game()
  expect game.after(["throw 13 e", "declare 7 X e", "play"]).contains("REJECTED")
  expect game.after(["retract 7 X e", "declare 8 X e", "play"]).contains("MISSED")
  expect not game.respond("yards").contains("(won)")

  _ = game.respond("yard 10")
  expect game.follow_solution().ends_with("Type yards to see which are left.")
  expect game.respond("yards").ends_with("   9  Two-way traffic\n> 10  Three's a crowd (won)")
}

test "a plan is kept while the player visits another yard, until it's cleared" {
  var game = Game()
  plan = game.after(["yard 3", "place f5 /", "throw 12 e", "declare 9 X n", "declare 5 X s"])
  expect plan == """
    Throw:      Fri 12, east
    Deflectors: f5 /, 1 in hand
    Declared:   Fri 5, hoop X heading south
                Tue 9, hoop X heading north
    """
  expect game.after(["yard 1", "clear", "yard 3"]).ends_with(plan)
  expect game.respond("clear")
    .ends_with("Throw:      not chosen\nDeflectors: 2 in hand\nDeclared:   nothing")
}

test "a refused command is explained, and changes nothing" {
  var game = Game()
  before = game.respond("look")
  expect game.respond("play") == "Choose a throw first, as in: throw 12 east"
  expect game.respond("place a1 /") == "You have no deflector to place."
  expect game.respond("declare 7 Y e") == "This yard has no such hoop."
  expect game.respond("yard {each(0, 11, Int.min_value())}") == "The yards run from 1 to 10."
  expect game.respond("look") == before
}

test "hints come one at a time, for each yard" {
  var game = Game()
  expect game.respond("hint").starts_with("Hint 1 of 2: ")
  expect game.after(["hint", "hint"]).starts_with("Hint 2 of 2: ")
  expect game.after(["yard {each(2..=10)}", "hint"]).starts_with("Hint 1 of 2: ")
}

test "the draft is a copy of a yard and its plan, which lasts until the next build" {
  var game = Game()
  expect game.respond("draft") == "There's no draft yet. Type build to start one."

  yard = game.after(["yard 3", "throw 12 e", "declare 5 X s", "place f5 /"])
  expect game.respond("build") == "Draft\n\n{yard}"

  draft = game.respond("remove f5")
  expect game.respond("yard 3").ends_with(yard)
  expect game.after(["clear", "draft"]) == "Draft\n\n{draft}"
  expect game.respond(each("build", "look")) == "Draft\n\n{draft}"
  expect game.after(["yard 1", "build", "yard 2", "draft"]).contains(". T . X . C .")
}

test "a win in the draft marks nothing, and the list of yards leaves it out" {
  var game = Game()
  yards = game.respond("yards")
  expect game.after(["build", "throw 12 e", "declare 7 X e", "play"])
    .ends_with("agrees with itself.\nTo keep this yard, type keep and a title.")
  expect game.respond("yards") == yards.replace(">", " ")
}

test "the draft has no hint, solution or next yard" {
  var game = Game()
  draft = game.respond("build")
  expect game.respond(each("hint", "solution", "next")) == "That doesn't work in the draft."
  expect game.respond("yard 11") == "The yards run from 1 to 10."
  expect game.respond("look") == draft
}

test "only the draft can be edited" {
  var game = Game()
  yard = game.respond("look")
  _ = game.after(["build", "put a1 #", "allow 3", "yard 1"])
  expect game.respond(each("put c4 #", "allow 2"))
    == "That only works in the draft. Type build or draft."
  expect game.respond("look") == yard
}

test "a refused edit is explained" {
  var game = Game()
  _ = game.after(["yard 3", `place f1 \`, "build"])
  expect game.respond(each("put f1 #", "put c1 ~", "put d5 T"))
    == "That square holds you, the catcher or one of your deflectors."
  expect game.respond("allow 0") == "Remove some of your deflectors first."
}

// A generated letter would seldom be a hoop's, so those come from a short list.
type Step = order(Command) | declare(calendar.Day, Bool, grid.Heading) | throw_and_play(plan.Throw)

fn Game.take_step(edit self, step: Step) -> Text {
  match step {
    :order(order) => @obey(order)
    :declare(day, is_x, heading) =>
      @respond("declare {day} {if is_x { "X" } else { "Y" }} {heading.name}")
    :throw_and_play(throw) => @after(["throw {throw.day} {throw.heading.name}", "play"])
  }
}

test "any sitting's replies fit an 80-column screen" (first_yard: u8, steps: List<Step>) {
  var game = Game()
  var replies: List<Text> = [game.opening(), game.obey(:yard(1 + first_yard % 10))]
  for step in steps { replies.push(game.take_step(step)) }

  for line in replies.join("\n").lines() { expect line.char_count() <= 80 }
}

test "the solution wins after any sitting" (first_yard: u8, steps: List<Step>) {
  var game = Game()
  _ = game.obey(:yard(1 + first_yard % 10))
  for step in steps { _ = game.take_step(step) }

  // The draft has no solution to show.
  if game.place is :draft { _ = game.obey(:yard(1 + first_yard % 10)) }
  expect game.follow_solution().contains("YOU WIN!")
}
