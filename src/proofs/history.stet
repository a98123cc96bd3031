// The lemmas behind the claims on playing out the days.
part of history

spec fn times_in(arrivals: [Arrival], arrival: Arrival) -> Int {
  arrivals.count(other => other == arrival)
}

// How often a ball should appear, going by the list of arrivals that `play_out` keeps.
spec fn times_listed(plan: Plan, day: Day, due: [Arrival], ball: Ball) -> Int {
  if not starts_on(plan, day, ball) { return 0 }
  if ball.origin is :arrived(arrival) { times_in(due, arrival) } else { 1 }
}

// Recording a day leaves the earlier ones as they were, and only makes later arrivals due.
proof fn recording_a_day(
  plan: Plan,
  before: [DayRecord],
  after: [DayRecord],
  day: Day,
  today: List<Move>,
) {
  require every record in before { record.day < day }
  require after == if today.size == 0 { before } else { before + [DayRecord { day, moves: today }] }
  require every move in today {
    if move.fate is :departs(arrival) { arrival.day == day + arrival.hoop.shift }
  }

  claim moves_on(after, day) == today
  claim left_in_play(after, day - 1) == left_in_play(before, day - 1)
  claim every arrival: Arrival {
    times_due(plan, after, arrival)
      == times_due(plan, before, arrival)
        + if arrival.hoop.shift < 0 { 0 } else { times_departing(today, arrival) }
  }

  claim every arrival: Arrival {
    arrival.day > day or times_due(plan, after, arrival) == times_due(plan, before, arrival)
  }

  claim every past: Day {
    if past < day and follows_rules(plan, before, past) { follows_rules(plan, after, past) }
  }

  prove moves_on(before, day).size == 0
  prove moves_on(after, day) == today
  prove every other: Int {
    other == day or moves_on(after, other) == moves_on(before, other)
  }
}
