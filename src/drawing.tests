import ./plan { Throw }
import ./yard { Yard }

fn sample_plan(top_row: Str) -> Plan {
  Plan(Yard([top_row, ".......", ".......", "......Y", "~#/...."], [('X', -7), ('Y', 1)], 1))
}

test "the map shows the yard, the player's deflectors and a key" {
  var plan = sample_plan("T.X.C..")
  plan.place(Square { column: 3, row: 1 }, :falling)
  expect map(plan).join("\n") == `
         a b c d e f g     T  you, who can throw on Fri 12, Sat 13 or Sun 14
      1  T . X . C . .     C  the catcher, who is only here on Tue 9
      2  . . . \ . . .     X  a hoop, 7 days back
      3  . . . . . . .     Y  a hoop, 1 day forward
      4  . . . . . . Y     /\ deflectors
      5  ~ # / . . . .     #  a post
                           ~  water
    `
}

// The top row of each day's picture, in strips.
fn top_rows(plan: Plan) -> Text {
  film(plan, history.play_out(plan)).chunks(7).map(strip => strip[..2].join("\n")).join("\n")
}

test "the film shows each day that has a ball" {
  var plan = sample_plan("T.X.C..")
  plan.aim(Throw { day: 12, heading: :east })
  plan.declare(7, 'X', :east)
  expect top_rows(plan) == """
    Sun 7           Mon 8           Tue 9           Fri 12          Sat 13
    T . > . C . .   T . X > C . .   T . X . @ . .   > . X . C . .   T > X . C . .
    Sun 14
    T . o . C . .
    """
}

test "the film marks knocks, and balls that come out together" {
  var plan = sample_plan("T.X~...")
  plan.aim(Throw { day: 12, heading: :east })
  plan.declare(12, 'X', :west)
  plan.declare(12, 'X', :east)
  expect top_rows(plan).lines()[1].starts_with("> . 2 ~ . . .   T * X o . . .   T . X ~ . . .")
}
