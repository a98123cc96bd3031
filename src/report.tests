import ./command
import ./ten_yards

// The whole report on a yard, counted from 1, after these commands.
fn told(yard_number: Int, lines: [Str]) -> Text {
  var plan = Plan(ten_yards.all[yard_number - 1].yard)
  for line in lines {
    :change(change) = command.parse(line) else panic("not a change")
    change.apply(edit plan)
  }

  played = history.play_out(plan)
  parts = [
    diary(plan, played),
    ledger(plan, played),
    conclusion(played, referee.judge(plan, played)),
  ]
  parts.map(part => part.join("\n")).join("\n")
}

test "copies are numbered in the order that the ball lives them" {
  expect told(6, ["throw 13 west", "declare 11 X west", "declare 8 Y south"]) == """
    Mon 8   Ball 3 comes out of hoop Y heading south, from the future.
    Tue 9   Ball 3 is caught.
    Thu 11  Ball 2 comes out of hoop X heading west, from the future.
    Sat 13  Ball 1 is thrown west.
    Mon 15  Ball 2 is knocked south at d2.
            Ball 1 is knocked north at d2.
    Tue 16  Ball 2 goes into hoop Y heading south, bound for Mon 8.
    Wed 17  Ball 1 goes into hoop X heading west, bound for Thu 11.
      Mon 8, hoop Y heading south: declared, and sent on Tue 16
      Thu 11, hoop X heading west: declared, and sent on Wed 17
    The ball reaches the catcher.
    YOU WIN! This history agrees with itself.
    """
}

test "a catch is rejected if its ball is never sent" {
  expect told(1, ["throw 13 east", "declare 7 X east"]).ends_with("""
      Sun 7, hoop X heading east: declared, but NEVER SENT
      Mon 8, hoop X heading east: sent on Mon 15, but NOT DECLARED
    The ball reaches the catcher.
    REJECTED. The earliest contradiction is on Sun 7.
    A ball comes out of hoop X heading east, but none goes in that way on Sun 14.
    """)
}

test "a departure that wasn't declared comes with the command to declare it" {
  expect told(1, ["throw 12 east"]).ends_with("""
    No ball reaches the catcher.
    REJECTED. The earliest contradiction is on Sun 7.
    No ball comes out of hoop X heading east, but one goes in that way on Sun 14.
    To say that it arrived: declare 7 X east
    """)
}

test "a ball that's sent back before the calendar is a contradiction" {
  expect told(4, ["declare 1 X west"]).ends_with("""
    REJECTED. The earliest contradiction is on Thu 28 January.
    No ball comes out of hoop X heading east, but one goes in that way on Fri 5.
    That's before day 1, so it can't be declared.
    """)
}

test "an arrival that's due to be sent after the calendar is blamed on the calendar" {
  // On Sun 28, this ball is a square from the hoop, and rolling toward it.
  lines = ten_yards.all[9].solution + ["declare 23 X west"]
  expect told(10, lines.map(line => line[..])).ends_with("""
    REJECTED. The earliest contradiction is on Tue 23.
    A ball comes out of hoop X heading west, but it would have to go in on Mon 1 March.
    That's after day 28, when any ball that's still rolling is lost.
    """)
}

test "a consistent history can be a day late" {
  expect told(1, ["throw 13 east", "declare 8 X east"]) == """
    Mon 8   Ball 2 comes out of hoop X heading east, from the future.
    Wed 10  Ball 2 rolls over the catcher's square, but it isn't last Tuesday.
    Fri 12  Ball 2 rolls east out of the yard from g3.
    Sat 13  Ball 1 is thrown east.
    Mon 15  Ball 1 goes into hoop X heading east, bound for Mon 8.
      Mon 8, hoop X heading east: declared, and sent on Mon 15
    No ball reaches the catcher.
    MISSED. This history agrees with itself, but it doesn't win.
    """
}

test "a ball that sends itself is pointed out" {
  expect told(8, ["throw 13 east", "declare 8 X east", "declare 8 Y south"])
    .ends_with("It only exists because it sent itself.")
}

test "two balls that send themselves are both counted" {
  lines = ten_yards.all[9].solution + ["declare 21 X west", "declare 22 X west"]
  expect told(10, lines.map(line => line[..])).contains("2 of those balls were never thrown.")
}

test "the tight turn in the fifth yard is a grandfather paradox" {
  tight_turn = [`place d1 \`, "place d3 /", "throw 14 e", "declare 11 X n", "declare 8 Y s"]
  expect told(5, tight_turn).contains("Ball 1 is knocked west at c3.\nThu 18  Ball 1 hits you")
  expect told(5, tight_turn).contains("The ball reaches the catcher.\nREJECTED.")
}
