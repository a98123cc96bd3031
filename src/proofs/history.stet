// The lemmas behind the claims on playing out the days.
part of history

spec fn times_in(arrivals: [Arrival], arrival: Arrival) -> Int {
  arrivals.count(other => other == arrival)
}

// How often a ball should appear, going by the list of arrivals that `play_out` keeps.
spec fn times_listed(plan: Plan, day: Day, due: [Arrival], ball: Ball) -> Int {
  if not starts_on(plan, day, ball) { return 0 }
  if ball.origin is :arrived(arrival) { times_in(due, arrival) } else { 1 }
}

// Recording a day leaves the earlier ones as they were, and only makes later arrivals due.
proof fn recording_a_day(
  plan: Plan,
  before: [DayRecord],
  after: [DayRecord],
  day: Day,
  today: List<Move>,
) {
  require every record in before { record.day < day }
  require after == if today.size == 0 { before } else { before + [DayRecord { day, moves: today }] }
  require every move in today {
    if move.fate is :departs(arrival) { arrival.day == day + arrival.hoop.shift }
  }

  claim moves_on(after, day) == today
  claim left_in_play(after, day - 1) == left_in_play(before, day - 1)
  claim every arrival: Arrival {
    times_due(plan, after, arrival)
      == times_due(plan, before, arrival)
        + if arrival.hoop.shift < 0 { 0 } else { times_departing(today, arrival) }
  }

  claim every arrival: Arrival {
    arrival.day > day or times_due(plan, after, arrival) == times_due(plan, before, arrival)
  }

  claim every past: Day {
    if past < day and follows_rules(plan, before, past) { follows_rules(plan, after, past) }
  }

  prove moves_on(before, day).size == 0
  prove every other: Int {
    other == day or moves_on(after, other) == moves_on(before, other)
  }
}

proof fn at_most_one<T: Exact>(xs: [T], f: fn(T) -> Bool) {
  claim (xs.count(f) <= 1) == every j in 0..xs.size {
    every i in 0..j { not (f(xs[i]) and f(xs[j])) }
  }
}

spec fn rolls_onto(move: Move, square: Square, heading: Heading) -> Bool {
  move.fate is not :appears | :leaves_yard
    and move.ball.square == square
    and move.ball.heading == heading
}

// No two balls roll onto one square and end with the same heading.
proof fn rolls_differ(
  plan: Plan,
  day: Day,
  balls: [Ball],
  moves: [Move],
  square: Square,
  heading: Heading,
) {
  require rolls_each(plan, day, balls, moves), are_apart(balls)
  claim moves.count(move => rolls_onto(move, square, heading)) <= 1

  rolls = moves.filter(move => move.fate is not :appears)
  prove every j in 0..rolls.size {
    every i in 0..j {
      not (rolls_onto(rolls[i], square, heading) and rolls_onto(rolls[j], square, heading))
    }
  } by {
    later = balls[j]
    at_most_one(balls, ball => ball.square == later.square and ball.heading == later.heading)

    // The two balls were apart before they rolled, and a roll never merges balls.
    if rolls[i].fate is not :leaves_yard and rolls[j].fate is not :leaves_yard {
      motion.balls_never_merge(plan, day, balls, balls[i], balls[j])
    }
  }

  at_most_one(rolls, move => rolls_onto(move, square, heading))
}

// A roll ends in a way that suits the square that it reaches.
spec fn suits_square(plan: Plan, day: Day, move: Move) -> Bool {
  match move.fate {
    :rolls_on => plan.tile(move.ball.square) is not :hoop(_) | :thrower
    :departs(arrival) => plan.yard.hoops.has(arrival.hoop)
      and arrival.day == day + arrival.hoop.shift
      and rolls_onto(move, arrival.hoop.square, arrival.heading)
    else => true
  }
}

proof fn rolls_suit_squares(plan: Plan, day: Day, balls: [Ball], moves: [Move]) {
  require rolls_each(plan, day, balls, moves)
  claim every move in moves { suits_square(plan, day, move) }

  rolls = moves.filter(move => move.fate is not :appears)
  prove every at in 0..rolls.size { suits_square(plan, day, rolls[at]) } by {
    prove rolls[at] == motion.roll(plan, day, balls, balls[at])
  }
}

// At most one ball makes the arrival, and only from the right day and one of the yard's hoops.
spec fn departs_rightly(plan: Plan, day: Int, moves: [Move], arrival: Arrival) -> Bool {
  times_departing(moves, arrival) == 0
    or (times_departing(moves, arrival) == 1
      and plan.yard.hoops.has(arrival.hoop)
      and arrival.day == day + arrival.hoop.shift)
}

proof fn departures_differ(plan: Plan, day: Day, balls: [Ball], moves: [Move], arrival: Arrival) {
  require rolls_each(plan, day, balls, moves), are_apart(balls)
  claim departs_rightly(plan, day, moves, arrival)

  rolls_suit_squares(plan, day, balls, moves)
  rolls_differ(plan, day, balls, moves, arrival.hoop.square, arrival.heading)
  prove times_departing(moves, arrival)
    <= moves.count(move => rolls_onto(move, arrival.hoop.square, arrival.heading))
}

// Balls only appear at the thrower and at hoops, where no ball that rolls in stays.
proof fn day_ends_apart(plan: Plan, days: [DayRecord], day: Day, square: Square, heading: Heading) {
  require follows_rules(plan, days, day), are_apart(left_in_play(days, day - 1))
  require every arrival: Arrival {
    arrival.day != day
      or times_due(plan, days, arrival) == 0
      or (times_due(plan, days, arrival) == 1 and plan.yard.hoops.has(arrival.hoop))
  }

  claim left_in_play(days, day).count(ball => ball.square == square and ball.heading == heading)
    <= 1

  moves = moves_on(days, day)
  rolls_suit_squares(plan, day, left_in_play(days, day - 1), moves)
  rolls_differ(plan, day, left_in_play(days, day - 1), moves, square, heading)
  prove every move in moves {
    move.fate is not :appears
      or move.ball == newcomer(plan, day, move.ball.square, move.ball.heading)
        and plan.tile(move.ball.square) is :hoop(_) | :thrower
  } by {
    prove if move.fate is :appears { times_appearing(moves, move.ball) > 0 }
  }

  here = moves.count(
    move => move.fate is :appears | :rolls_on
      and move.ball.square == square
      and move.ball.heading == heading
  )
  prove left_in_play(days, day).count(ball => ball.square == square and ball.heading == heading)
    == here
  if plan.tile(square) is :hoop(_) | :thrower {
    prove here <= times_appearing(moves, newcomer(plan, day, square, heading))
    prove times_appearing(moves, newcomer(plan, day, square, heading)) <= 1
  } else {
    prove here <= moves.count(move => rolls_onto(move, square, heading))
  }
}

// The only ball that could appear on a square with this heading.
spec fn newcomer(plan: Plan, day: Day, square: Square, heading: Heading) -> Ball {
  origin: motion.Origin = if plan.tile(square) is :hoop(hoop) {
    :arrived(Arrival { day, hoop, heading })
  } else {
    :thrown
  }

  Ball { origin, square, heading }
}

// This goes by induction on the day. A ball from the past left on an earlier day, when the balls
// were apart, so it's due at most once.
proof fn apart_until(plan: Plan, days: [DayRecord], day: Int) {
  require every each: Day { follows_rules(plan, days, each) }
  decreases day
  claim are_apart(left_in_play(days, day))

  if calendar.first_day <= day <= calendar.last_day {
    apart_until(plan, days, day - 1)
    prove every arrival: Arrival {
      arrival.day != day
        or times_due(plan, days, arrival) == 0
        or (times_due(plan, days, arrival) == 1 and plan.yard.hoops.has(arrival.hoop))
    } by {
      left_on = day - arrival.hoop.shift
      if calendar.first_day <= left_on < day {
        apart_until(plan, days, left_on - 1)
        prove follows_rules(plan, days, left_on)
        departures_differ(
          plan,
          left_on,
          left_in_play(days, left_on - 1),
          moves_on(days, left_on),
          arrival,
        )
      }
    }

    prove every square: Square {
      every heading: Heading {
        left_in_play(days, day).count(ball => ball.square == square and ball.heading == heading)
          <= 1
      }
    } by {
      day_ends_apart(plan, days, day, square, heading)
    }
  }
}

proof fn departs_on_one_day(days: [DayRecord], arrival: Arrival, day: Int) {
  require every record in days {
    record.day == day or times_departing(record.moves, arrival) == 0
  }

  decreases days.size
  claim times_departing(days.flat_map(record => record.moves), arrival)
    == times_departing(moves_on(days, day), arrival)

  if days.last() is some(last) {
    earlier = days[..days.size - 1]
    departs_on_one_day(earlier, arrival, day)
  }
}

// Days are recorded once each, so a day's moves are those of its one record.
proof fn one_record_a_day(days: [DayRecord]) {
  require is_in_order(days)
  decreases days.size
  claim every record in days { moves_on(days, record.day) == record.moves }

  if days.last() is some(last) {
    earlier = days[..days.size - 1]
    one_record_a_day(earlier)
  }
}
