// Plays out a plan, from the first day to the last. Declared arrivals are taken on trust here, and
// the referee decides afterward whether they were really sent.
import ./calendar { Day }
import ./motion { Ball, Move }
import ./plan { Arrival, Plan }

pub data DayRecord { day: Day, moves: List<Move> }

// Only the days on which there's a ball in the yard.
pub data History { days: List<DayRecord> }

pub fn play_out(plan: Plan) -> History {
  var days = List<DayRecord>(), balls = List<Ball>(), due = copy plan.arrivals
  for day in calendar.first_day..=calendar.last_day {
    var moves = balls.map(ball => motion.roll(plan, day, balls, ball))
    due.append(departures_in(moves).filter(arrival => not arrival.hoop.sends_back()))
    moves.append(new_balls(plan, day, due).map(ball => Move { ball, fate: :appears }))

    balls = moves.filter(move => move.stays_in_play()).map(move => move.ball)
    if not moves.is_empty() { days.push(DayRecord { day, moves }) }
  }

  History { days }
}

fn new_balls(plan: Plan, day: Day, due: [Arrival]) -> List<Ball> {
  var balls = due.filter(arrival => arrival.day == day).map(arrival => Ball {
    origin: :arrived(arrival),
    square: arrival.hoop.square,
    heading: arrival.heading,
  })

  if plan.throw is some(throw) and throw.day == day {
    balls.push(Ball { origin: :thrown, square: plan.yard.thrower, heading: throw.heading })
  }

  balls
}

fn departures_in(moves: [Move]) -> List<Arrival> {
  claim every arrival: Arrival {
    result.count(other => other == arrival) == moves.count(move => move.fate == :departs(arrival))
  }

  var departures = List<Arrival>()
  for move in moves {
    if move.fate is :departs(arrival) { departures.push(arrival) }
  }

  departures
}

// Every move of every day, in order.
pub fn History.moves(self) -> List<Move> { @days.flat_map(record => record.moves) }

// The arrivals that this history's balls make by going back in time.
pub fn History.sent_back(self) -> List<Arrival> {
  claim every arrival: Arrival {
    result.count(other => other == arrival)
      == if arrival.hoop.shift < 0 {
        @moves().count(move => move.fate == :departs(arrival))
      } else {
        0
      }
  }

  departures_in(@moves()).filter(arrival => arrival.hoop.sends_back())
}

pub fn History.has_catch(self) -> Bool {
  claim result == any record in @days { record.moves.any(move => move.fate is :caught) }

  @moves().any(move => move.fate is :caught)
}
