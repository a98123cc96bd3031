// One day's motion. Every ball rolls a square, balls that meet turn right, and then each square
// acts on the balls that have reached it.
import ./calendar { Day }
import ./grid { Heading, Square }
import ./plan { Arrival, Plan }
import ./yard { Tile }

// How a copy of the ball came to be in the yard. No two copies have the same origin.
pub type Origin = thrown | arrived(Arrival)

pub data Ball { origin: Origin, square: Square, heading: Heading }

pub type Fate =
  | appears  // It was thrown, or came out of a hoop, and will roll tomorrow.
  | rolls_on
  | leaves_yard
  | sinks
  | hits_thrower
  | caught
  | departs(Arrival)

// What one ball did on one day. `ball` is as the day left it, or as it left the yard.
pub data Move { ball: Ball, fate: Fate, is_knocked: Bool = false }

pub fn Move.stays_in_play(self) -> Bool { @fate is :appears | :rolls_on }

fn Ball.ahead(self) -> Square? { @square.neighbor(@heading) }

// Two balls meet if they roll onto the same square, or if they trade squares. Balls with the same
// heading can do neither, so a ball doesn't meet itself.
fn meet(a: Ball, b: Ball) -> Bool {
  claim result == meet_in_words(a, b)

  a_next = a.ahead() else return false
  b_next = b.ahead() else return false
  a.heading != b.heading and (a_next == b_next or (a_next == b.square and b_next == a.square))
}

spec fn meet_in_words(a: Ball, b: Ball) -> Bool {
  share_a_square = a.ahead() is not none and a.ahead() == b.ahead() and a.square != b.square
  trade_squares = a.ahead() == b.square and b.ahead() == a.square
  share_a_square or trade_squares
}

// Moves one of the yard's `balls` through a day.
pub fn roll(plan: Plan, day: Day, balls: [Ball], ball: Ball) -> Move {
  // A ball rolls one square a day, until it reaches the edge, and it's still the same copy.
  claim if ball.ahead() is some(next) { result.ball.square == next } else { result.ball == ball }
  claim (result.fate is :leaves_yard) == (ball.ahead() is none)
  claim result.ball.origin == ball.origin and result.fate is not :appears

  // A ball is knocked exactly when it meets another, and then it turns right before its new square
  // acts on it.
  claim result.is_knocked == any other in balls { meet_in_words(ball, other) }
  claim if ball.ahead() is some(next) {
    entering = if result.is_knocked { ball.heading.turned_right() } else { ball.heading }
    match plan.tile(next) {
      :deflector(slant) => result.ball.heading == grid.deflect(slant, entering)
      :post => result.ball.heading == entering.reversed()
      else => result.ball.heading == entering
    }
  }

  // Water and the thrower stop a ball. Nothing else does but the edge, a hoop and the catch.
  claim (result.fate is :sinks) == (ball.ahead() is some(next) and plan.tile(next) is :water)
  claim (result.fate is :hits_thrower)
    == (ball.ahead() is some(next) and plan.tile(next) is :thrower)
  claim result.stays_in_play()
    == (ball.ahead() is some(next)
      and plan.tile(next) is not :water | :thrower | :hoop(_)
      and result.fate is not :caught)

  // It's only caught by the catcher, last Tuesday, and the catcher never drops it.
  claim (result.fate is :caught)
    == (day == calendar.last_tuesday and ball.ahead() is some(next) and plan.tile(next) is :catcher)

  // A hoop takes every ball that reaches it, and changes the day by its shift, and nothing else.
  claim (result.fate is :departs(_)) == (ball.ahead() is some(next) and plan.tile(next) is :hoop(_))
  claim if result.fate is :departs(arrival) {
    plan.tile(result.ball.square) == :hoop(arrival.hoop)
      and arrival.day == day + arrival.hoop.shift
      and arrival.heading == result.ball.heading
  }

  square = ball.ahead() else return Move { ball, fate: :leaves_yard }
  is_knocked = balls.any(other => meet(ball, other))
  tile = plan.tile(square)
  heading = heading_after(tile, if is_knocked { ball.heading.turned_right() } else { ball.heading })
  Move { ball: Ball { ..ball, square, heading }, fate: fate_on(tile, day, heading), is_knocked }
}

fn heading_after(tile: Tile, heading: Heading) -> Heading {
  match tile {
    :deflector(slant) => grid.deflect(slant, heading)
    :post => heading.reversed()
    :grass | :water | :hoop(_) | :thrower | :catcher => heading
  }
}

fn fate_on(tile: Tile, day: Day, heading: Heading) -> Fate {
  match tile {
    :grass | :post | :deflector(_) => :rolls_on
    :water => :sinks
    :thrower => :hits_thrower
    :catcher => if day == calendar.last_tuesday { :caught } else { :rolls_on }
    :hoop(hoop) => :departs(Arrival { day: day + hoop.shift, hoop, heading })
  }
}

// No ball knocks another without being knocked itself.
pub proof fn knocks_are_mutual(a: Ball, b: Ball) { claim meet(a, b) == meet(b, a) }

// Two balls that can be told apart by their square or heading still can be a day later, however
// crowded the yard is.
pub proof fn balls_never_merge(plan: Plan, day: Day, balls: [Ball], a: Ball, b: Ball) {
  require balls.has(a), balls.has(b)
  require a.square != b.square or a.heading != b.heading
  require a.ahead() is not none, b.ahead() is not none
  claim roll(plan, day, balls, a).ball.square != roll(plan, day, balls, b).ball.square
    or roll(plan, day, balls, a).ball.heading != roll(plan, day, balls, b).ball.heading
}
