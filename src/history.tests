import ./plan { Throw }
import ./yard { Shift, Yard }

fn lane(row: Str, shifts: [(Char, Shift)]) -> Plan {
  var plan = Plan(Yard([row, ".......", ".......", ".......", "......."], shifts, 0))
  plan.aim(Throw { day: 12, heading: :east })
  plan
}

// Lists each day, with the square of each ball.
fn trail(plan: Plan) -> Text {
  play_out(plan).days
    .flat_map(record => record.moves.map(move => "{record.day}:{move.ball.square.name()}"))
    .join(" ")
}

test "a ball that goes back only appears if it's declared" {
  var plan = lane("T.X.C..", [('X', -7)])
  expect trail(plan) == "12:a1 13:b1 14:c1"
  expect play_out(plan).sent_back().map(arrival => arrival.day) == [7]
  expect not play_out(plan).has_catch()

  plan.declare(7, 'X', :east)
  expect trail(plan) == "7:c1 8:d1 9:e1 12:a1 13:b1 14:c1"
  expect play_out(plan).has_catch()
}

test "a ball that goes forward comes out by itself" {
  plan = lane("T.X.~..", [('X', 3)])
  expect trail(plan) == "12:a1 13:b1 14:c1 17:c1 18:d1 19:e1"
  expect play_out(plan).sent_back().is_empty()
}

test "a ball that goes forward past the last day is never seen again" {
  expect trail(lane("T.X....", [('X', 15)])) == "12:a1 13:b1 14:c1"
}

test "a ball that comes out of a hoop misses one that goes in that day" {
  var plan = lane("T.X~...", [('X', -7)])
  plan.declare(14, 'X', :east)
  expect trail(plan) == "12:a1 13:b1 14:c1 14:c1 15:d1"
  expect not play_out(plan).moves().any(move => move.is_knocked)
}
