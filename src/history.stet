// Plays out a plan, from the first day to the last. Declared arrivals are taken on trust here, and
// the referee decides afterward whether they were really sent.
part proofs/history

import ./calendar { Day }
import ./grid { Heading, Square }
import ./motion { Ball, Move }
import ./plan { Arrival, Plan }

pub data DayRecord { day: Day, moves: List<Move> }

// Only the days on which there's a ball in the yard.
pub data History { days: List<DayRecord> }

pub fn play_out(plan: Plan) -> History {
  claim is_played_out(plan, result.days)
  claim every record in result.days { record.moves.size > 0 }

  var days = List<DayRecord>(), balls = List<Ball>(), due = copy plan.arrivals
  for day in calendar.first_day..calendar.last_day + 1 {
    invariant every record in days { record.day < day and record.moves.size > 0 }
    invariant is_in_order(days)
    invariant balls == left_in_play(days, day - 1)
    invariant every arrival: Arrival { times_in(due, arrival) == times_due(plan, days, arrival) }
    invariant every past: Day { past >= day or follows_rules(plan, days, past) }

    moves = play_day(plan, day, balls, due)
    spec before = days
    spec today = moves
    due.append(departures_in(moves).filter(arrival => not arrival.hoop.sends_back()))
    balls = moves.filter(move => move.stays_in_play()).map(move => move.ball)
    if not moves.is_empty() { days.push(DayRecord { day, moves }) }
    proof recording_a_day(plan, before, days, day, today)
    prove follows_rules(plan, days, day)
  }

  History { days }
}

fn play_day(plan: Plan, day: Day, balls: [Ball], due: [Arrival]) -> List<Move> {
  claim rolls_each(plan, day, balls, result)
  claim every move in result {
    if move.fate is :departs(arrival) { arrival.day == day + arrival.hoop.shift }
  }

  claim every ball: Ball {
    times_appearing(result, ball) == times_listed(plan, day, due, ball)
  }

  balls.map(ball => motion.roll(plan, day, balls, ball))
    + new_balls(plan, day, due).map(ball => Move { ball, fate: :appears })
}

fn new_balls(plan: Plan, day: Day, due: [Arrival]) -> List<Ball> {
  claim every ball: Ball {
    result.count(other => other == ball) == times_listed(plan, day, due, ball)
  }

  var balls = due.filter(arrival => arrival.day == day).map(arrival => Ball {
    origin: :arrived(arrival),
    square: arrival.hoop.square,
    heading: arrival.heading,
  })

  if plan.throw is some(throw) and throw.day == day {
    balls.push(Ball { origin: :thrown, square: plan.yard.thrower, heading: throw.heading })
  }

  balls
}

fn departures_in(moves: [Move]) -> List<Arrival> {
  claim every arrival: Arrival {
    result.count(other => other == arrival) == moves.count(move => move.fate == :departs(arrival))
  }

  var departures = List<Arrival>()
  for move in moves {
    if move.fate is :departs(arrival) { departures.push(arrival) }
  }

  departures
}

// Every move of every day, in order.
pub fn History.moves(self) -> List<Move> { @days.flat_map(record => record.moves) }

// The arrivals that this history's balls make by going back in time.
pub fn History.sent_back(self) -> List<Arrival> {
  claim every arrival: Arrival {
    result.count(other => other == arrival)
      == if arrival.hoop.shift < 0 {
        @moves().count(move => move.fate == :departs(arrival))
      } else {
        0
      }
  }

  departures_in(@moves()).filter(arrival => arrival.hoop.sends_back())
}

pub fn History.has_catch(self) -> Bool {
  claim result == any record in @days { record.moves.any(move => move.fate is :caught) }

  @moves().any(move => move.fate is :caught)
}

// No two copies ever become one, on any day of any history.
pub proof fn copies_stay_apart(plan: Plan, days: [DayRecord], day: Int) {
  require is_played_out(plan, days)
  claim are_apart(left_in_play(days, day))

  apart_until(plan, days, day)
}

// The referee hears of each ball that went back in time, from the day and the hoop that its arrival
// names, and of no others. No two balls ever make the same arrival.
pub proof fn sent_back_is_what_left(plan: Plan, history: History, arrival: Arrival) {
  require is_played_out(plan, history.days), arrival.hoop.shift < 0
  claim history.sent_back().count(other => other == arrival)
    == times_departing(moves_on(history.days, arrival.day - arrival.hoop.shift), arrival)
  claim history.sent_back().count(other => other == arrival) <= 1

  prove every day: Day {
    departs_rightly(plan, day, moves_on(history.days, day), arrival)
  } by {
    apart_until(plan, history.days, day - 1)
    departures_differ(
      plan,
      day,
      left_in_play(history.days, day - 1),
      moves_on(history.days, day),
      arrival,
    )
  }

  one_record_a_day(history.days)
  departs_on_one_day(history.days, arrival, arrival.day - arrival.hoop.shift)
}

pub spec fn is_played_out(plan: Plan, days: [DayRecord]) -> Bool {
  is_in_order(days) and every day: Day { follows_rules(plan, days, day) }
}

// A day rolls the balls that the day before left in play, and brings out just those that are due.
pub spec fn follows_rules(plan: Plan, days: [DayRecord], day: Day) -> Bool {
  opaque
  moves = moves_on(days, day)
  rolls_each(plan, day, left_in_play(days, day - 1), moves) and every ball: Ball {
    times_appearing(moves, ball)
      == if not starts_on(plan, day, ball) {
        0
      } else if ball.origin is :arrived(arrival) {
        times_due(plan, days, arrival)
      } else {
        1
      }
  }
}

// Each of the balls rolls once, among all the others, and nothing else rolls or is knocked.
spec fn rolls_each(plan: Plan, day: Day, balls: [Ball], moves: [Move]) -> Bool {
  opaque
  rolls = moves.filter(move => move.fate is not :appears)
  rolls.size == balls.size
    and balls.size <= 1 << 48  // This is the most that a list can hold.
    and (every at in 0..balls.size { rolls[at] == motion.roll(plan, day, balls, balls[at]) })
    and (every move in moves { not (move.fate is :appears and move.is_knocked) })
}

// Whether the ball has the day, the square and the heading of its throw or its arrival.
spec fn starts_on(plan: Plan, day: Day, ball: Ball) -> Bool {
  match ball.origin {
    :thrown => plan.throw is some(throw)
      and throw.day == day
      and ball.square == plan.yard.thrower
      and ball.heading == throw.heading
    :arrived(arrival) =>
      arrival.day == day and ball.square == arrival.hoop.square and ball.heading == arrival.heading
  }
}

// An arrival from the future is due once if it's declared, and one from the past is due once for
// each ball that went into the hoop.
spec fn times_due(plan: Plan, days: [DayRecord], arrival: Arrival) -> Int {
  if arrival.hoop.shift < 0 { return Int(plan.arrivals.has(arrival)) }
  times_departing(moves_on(days, arrival.day - arrival.hoop.shift), arrival)
}

pub spec fn moves_on(days: [DayRecord], day: Int) -> [Move] {
  days.filter(record => record.day == day).flat_map(record => record.moves)
}

spec fn left_in_play(days: [DayRecord], day: Int) -> [Ball] {
  moves_on(days, day).filter(move => move.fate is :appears | :rolls_on).map(move => move.ball)
}

spec fn times_departing(moves: [Move], arrival: Arrival) -> Int {
  moves.count(move => move.fate == :departs(arrival))
}

spec fn times_appearing(moves: [Move], ball: Ball) -> Int {
  moves.count(move => move.fate is :appears and move.ball == ball)
}

spec fn is_in_order(days: [DayRecord]) -> Bool {
  every j in 0..days.size {
    every i in 0..j { days[i].day < days[j].day }
  }
}

spec fn are_apart(balls: [Ball]) -> Bool {
  every square: Square {
    every heading: Heading {
      balls.count(ball => ball.square == square and ball.heading == heading) <= 1
    }
  }
}
