import ./grid { Heading, Square }
import ./plan { Throw }
import ./yard { Hoop, Yard }

fn arrival(day: Int, letter: Char = 'X', heading: Heading = :east) -> Arrival {
  Arrival { day, hoop: Hoop { letter, square: Square { column: 0, row: 0 }, shift: -5 }, heading }
}

fn blamed(declared: [Arrival], sent: [Arrival]) -> Arrival? {
  earliest_contradiction(declared, sent)?.arrival
}

test "the order of the lists doesn't matter" {
  expect blamed([], []) is none
  expect blamed([arrival(9), arrival(3)], [arrival(3), arrival(9)]) is none
}

test "the day, the hoop and the direction all have to match" {
  expect blamed([arrival(3)], [each(arrival(4), arrival(3, 'Y'), arrival(3, 'X', :west))])
    == arrival(3)
}

test "an arrival that's sent twice is a contradiction" {
  expect earliest_contradiction([arrival(3)], [arrival(3), arrival(3)])
    == Tally { arrival: arrival(3), times_declared: 1, times_sent: 2 }
}

test "the earliest is named, whichever side it's on" {
  expect blamed([arrival(9), arrival(2), arrival(4)], [arrival(2), arrival(6)]) == arrival(4)
  expect blamed([arrival(9), arrival(2)], [arrival(6), arrival(2)]) == arrival(6)
  expect blamed([arrival(1)], [arrival(-3)]) == arrival(-3)
}

test "a tie goes to the first hoop, and then clockwise from north" {
  expect blamed([arrival(3, 'Y', :north)], [arrival(3, 'X', :west)]) == arrival(3, 'X', :west)
  expect blamed([arrival(3, 'X', :west)], [arrival(3, 'X', :north)]) == arrival(3, 'X', :north)
}

test "a catch only wins if the ball is really sent" {
  var plan = Plan(Yard(["T.X.C..", ".......", ".......", ".......", "......."], [('X', -7)], 0))
  expect judge(plan, history.play_out(plan)) == :missed

  plan.declare(7, 'X', :east)
  expect judge(plan, history.play_out(plan)) is :rejected(Tally { times_sent: 0, .. })

  plan.aim(Throw { day: 12, heading: :east })
  expect judge(plan, history.play_out(plan)) == :won
}
