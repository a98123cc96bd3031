import ./calendar
import ./grid { Heading, Slant, Square }
import ./history
import ./motion { Ball }
import ./plan { Plan, Throw }
import ./referee

test "every solution wins" { expect all[each(0..all.size)].is_won_by_solution() }

test "a solution with a line missing doesn't win" {
  for puzzle in all {
    for index in 0..puzzle.solution.size {
      var shortened = copy puzzle
      _ = shortened.solution.remove(index)
      expect not shortened.is_won_by_solution()
    }
  }
}

// Follows one ball through every hoop, as if it passed through its copies. Returns the plan with
// the ball's arrivals declared, if that ball is caught.
fn lone_catch(take plan: Plan, throw: Throw) -> Plan? {
  plan.aim(throw)
  var ball = Ball { origin: :thrown, square: plan.yard.thrower, heading: throw.heading }
  var day: Int = throw.day
  loop {
    day += 1
    move = motion.roll(plan, try calendar.Day.of(day), [ball], ball)
    ball = move.ball
    match move.fate {
      :caught => return plan
      :departs(arrival) => {
        day = try calendar.Day.of(arrival.day)
        if arrival.hoop.sends_back() { plan.declare(day, arrival.hoop.letter, arrival.heading) }
      }
      else => if not move.stays_in_play() { return none }
    }
  }
}

// Counts the wins in which no ball meets another, with any more deflectors from a square on.
fn count_quiet_wins(plan: Plan, first_square: Int = 0) -> Int {
  var wins = 0
  for day in 12..=14 {
    for heading in Heading.all {
      tried = lone_catch(plan, Throw { day, heading }) else continue
      played = history.play_out(tried)
      if referee.judge(tried, played) is :won and not played.moves().any(move => move.is_knocked) {
        wins += 1
      }
    }
  }

  for index in first_square..grid.width * grid.height {
    for slant in Slant.all {
      var next = copy plan
      next.place(Square { column: index % grid.width, row: index / grid.width }, slant) catch _ {
        continue
      }

      wins += count_quiet_wins(next, index + 1)
    }
  }

  wins
}

test "without a knock, the first five yards have one answer and the rest have none" {
  expect all.map(puzzle => count_quiet_wins(Plan(puzzle.yard))) == [1, 1, 1, 1, 1, 0, 0, 0, 0, 0]
}
