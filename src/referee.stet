// Decides whether a history agrees with itself, and whether it wins.
import ./history { History }
import ./plan { Arrival, Plan }

// An arrival that wasn't declared exactly once and sent exactly once.
pub data Contradiction { arrival: Arrival, times_declared: Int, times_sent: Int }

pub type Verdict = won | missed | rejected(Contradiction)

// Each arrival matches exactly one departure, and each departure exactly one arrival.
spec fn agree(declared: [Arrival], sent: [Arrival]) -> Bool {
  (every arrival in declared { matches_one(arrival, sent) })
    and (every departure in sent { matches_one(departure, declared) })
}

spec fn matches_one(one: Arrival, others: [Arrival]) -> Bool {
  others.count(
    other => other.day == one.day and other.hoop == one.hoop and other.heading == one.heading
  ) == 1
}

// The contradiction is real, and everything before its day is in order.
spec fn is_earliest(found: Contradiction, declared: [Arrival], sent: [Arrival]) -> Bool {
  (declared.has(found.arrival) or sent.has(found.arrival))
    and found.times_declared == declared.count(other => other == found.arrival)
    and found.times_sent == sent.count(other => other == found.arrival)
    and (found.times_declared != 1 or found.times_sent != 1)
    and (every arrival in declared {
      arrival.day >= found.arrival.day or matches_one(arrival, sent)
    })
    and (every departure in sent {
      departure.day >= found.arrival.day or matches_one(departure, declared)
    })
}

fn earliest_contradiction(declared: [Arrival], sent: [Arrival]) -> Contradiction? {
  claim (result is none) == agree(declared, sent)
  claim if result is some(found) { is_earliest(found, declared, sent) }

  unmatched = declared.filter(arrival => times_in(sent, arrival) != 1)
    + sent.filter(arrival => times_in(declared, arrival) != 1)
  arrival = try unmatched.min_by(each => each.order())
  Contradiction {
    arrival,
    times_declared: times_in(declared, arrival),
    times_sent: times_in(sent, arrival),
  }
}

fn times_in(arrivals: [Arrival], arrival: Arrival) -> Int {
  arrivals.count(other => other == arrival)
}

pub fn judge(plan: Plan, history: History) -> Verdict {
  claim (result is :won) == (agree(plan.arrivals, history.sent_back()) and history.has_catch())
  claim (result is :rejected(_)) == not agree(plan.arrivals, history.sent_back())
  claim if result is :rejected(found) { is_earliest(found, plan.arrivals, history.sent_back()) }

  // A player can't win with a ball that's made up, or by making one vanish.
  claim if result is :won {
    (every arrival in plan.arrivals { history.sent_back().has(arrival) })
      and (every departure in history.sent_back() { plan.arrivals.has(departure) })
  }

  if earliest_contradiction(plan.arrivals, history.sent_back()) is some(contradiction) {
    return :rejected(contradiction)
  }

  if history.has_catch() { :won } else { :missed }
}
