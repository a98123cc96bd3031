// Decides whether a history agrees with itself, and whether it wins.
import ./grid { Heading }
import ./history { History }
import ./plan { Arrival, Plan }

pub data Tally { arrival: Arrival, times_declared: Int, times_sent: Int }

// An arrival is a contradiction unless it was declared exactly once and sent exactly once.
pub fn Tally.is_contradiction(self) -> Bool { @times_declared != 1 or @times_sent != 1 }

pub type Verdict = won | missed | rejected(Tally)

// Each arrival matches exactly one departure, and each departure exactly one arrival.
spec fn agree(declared: [Arrival], sent: [Arrival]) -> Bool {
  (every arrival in declared { matches_one(arrival, sent) })
    and (every departure in sent { matches_one(departure, declared) })
}

spec fn matches_one(one: Arrival, others: [Arrival]) -> Bool {
  others.count(
    other => other.day == one.day and other.hoop == one.hoop and other.heading == one.heading
  ) == 1
}

// The contradiction is real, and everything before it is in order.
spec fn is_earliest(found: Tally, declared: [Arrival], sent: [Arrival]) -> Bool {
  (declared.has(found.arrival) or sent.has(found.arrival))
    and found.times_declared == declared.count(other => other == found.arrival)
    and found.times_sent == sent.count(other => other == found.arrival)
    and (found.times_declared != 1 or found.times_sent != 1)
    and (every arrival in declared {
      not comes_before(arrival, found.arrival) or matches_one(arrival, sent)
    })
    and (every departure in sent {
      not comes_before(departure, found.arrival) or matches_one(departure, declared)
    })
}

// Lists each arrival that was declared or sent, earliest first. The verdict and the list that the
// player reads both come from this.
pub fn tally(declared: [Arrival], sent: [Arrival]) -> List<Tally> {
  claim every arrival: Arrival {
    result.count(each => each.arrival == arrival) == Int(declared.has(arrival) or sent.has(arrival))
  }

  claim every each in result {
    each.times_declared == declared.count(other => other == each.arrival)
      and each.times_sent == sent.count(other => other == each.arrival)
  }

  claim every j in 0..result.size {
    every i in 0..j { not comes_before(result[j].arrival, result[i].arrival) }
  }

  both = declared + sent
  var arrivals = List<Arrival>()
  for at, arrival in both {
    invariant every each: Arrival {
      arrivals.count(other => other == each) == Int(both[..at].has(each))
    }

    arrivals.push_unique(arrival)
  }

  arrivals.sort_by(arrival => arrival.order())
  arrivals.map(arrival => Tally {
    arrival,
    times_declared: times_in(declared, arrival),
    times_sent: times_in(sent, arrival),
  })
}

// Of two arrivals on one day, the first is the one at the first hoop by letter, and then the first
// clockwise from north.
spec fn comes_before(a: Arrival, b: Arrival) -> Bool {
  if a.day != b.day { return a.day < b.day }
  if a.hoop.letter != b.hoop.letter { return a.hoop.letter < b.hoop.letter }
  quarter_turns(a.heading) < quarter_turns(b.heading)
}

spec fn quarter_turns(heading: Heading) -> Int {
  match heading {
    :north => 0
    :east => 1
    :south => 2
    :west => 3
  }
}

fn earliest_contradiction(declared: [Arrival], sent: [Arrival]) -> Tally? {
  claim (result is none) == agree(declared, sent)
  claim if result is some(found) { is_earliest(found, declared, sent) }

  tally(declared, sent).first_where(each => each.is_contradiction())
}

fn times_in(arrivals: [Arrival], arrival: Arrival) -> Int {
  arrivals.count(other => other == arrival)
}

pub fn judge(plan: Plan, history: History) -> Verdict {
  claim (result is :won) == (agree(plan.arrivals, history.sent_back()) and history.has_catch())
  claim (result is :rejected(_)) == not agree(plan.arrivals, history.sent_back())
  claim if result is :rejected(found) { is_earliest(found, plan.arrivals, history.sent_back()) }

  // The contradiction is the first one in the list that the player reads.
  claim tally(plan.arrivals, history.sent_back()).first_where(each => each.is_contradiction())
    == if result is :rejected(found) { some(found) } else { none }

  // A player can't win with a ball that's made up, or by making one vanish.
  claim if result is :won {
    (every arrival in plan.arrivals { history.sent_back().has(arrival) })
      and (every departure in history.sent_back() { plan.arrivals.has(departure) })
  }

  if earliest_contradiction(plan.arrivals, history.sent_back()) is some(contradiction) {
    return :rejected(contradiction)
  }

  if history.has_catch() { :won } else { :missed }
}
