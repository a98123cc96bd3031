import ./yard { Yard }

fn ball_at(name: Str, heading: Heading) -> Ball {
  Ball { origin: :thrown, square: Square.from_name(name) else panic("not a square"), heading }
}

// Says where each ball is a day later, and what became of it.
fn a_day_later(balls: [Ball], day: Day = 5) -> Text {
  plan = Plan(Yard([".T.X.C.", ".......", ".......", ".......", `.~.#./\`], [('X', -3)], 0))
  balls
    .map(ball => {
      move = roll(plan, day, balls, ball)
      fate = if move.fate is :departs(arrival) { "to {arrival.day}" } else { "{move.fate}" }
      "{move.ball.square.name()} {move.ball.heading.name} {fate}"
    })
    .join(", ")
}

test "each kind of square acts on a ball" {
  expect a_day_later([ball_at("a3", :east)]) == "b3 east rolls_on"
  expect a_day_later([ball_at("a3", :west)]) == "a3 west leaves_yard"
  expect a_day_later([ball_at("b2", :north)]) == "b1 north hits_thrower"
  expect a_day_later([ball_at("d2", :north)]) == "d1 north to 2"
  expect a_day_later([ball_at("b4", :south)]) == "b5 south sinks"
  expect a_day_later([ball_at("d4", :south)]) == "d5 north rolls_on"
  expect a_day_later([ball_at("f4", :south)]) == "f5 west rolls_on"
  expect a_day_later([ball_at("g4", :south)]) == "g5 east rolls_on"
}

test "the catcher is only there last Tuesday" {
  expect a_day_later([ball_at("f2", :north)], 9) == "f1 north caught"
  expect a_day_later([ball_at("f2", :north)], each(2, 8, 10, 16)) == "f1 north rolls_on"
}

test "balls that reach the same square turn right" {
  expect a_day_later([ball_at("b3", :east), ball_at("d3", :west)])
    == "c3 south rolls_on, c3 north rolls_on"
  expect a_day_later([ball_at("b3", :east), ball_at("c4", :north), ball_at("c2", :south)])
    == "c3 south rolls_on, c3 east rolls_on, c3 west rolls_on"
}

test "balls that trade squares turn right" {
  expect a_day_later([ball_at("b3", :east), ball_at("c3", :west)])
    == "c3 south rolls_on, b3 north rolls_on"
}

test "a ball that follows or crosses behind another doesn't meet it" {
  expect a_day_later([ball_at("b3", :east), ball_at("c3", :east)])
    == "c3 east rolls_on, d3 east rolls_on"
  expect a_day_later([ball_at("b3", :east), ball_at("c3", :north)])
    == "c3 east rolls_on, c2 north rolls_on"
}

test "balls that meet on a deflector are knocked first, and deflected second" {
  expect a_day_later([ball_at("e5", :east), ball_at("f4", :south)])
    == "f5 west rolls_on, f5 south rolls_on"
}
