// Tells a history in words: what happened each day, which arrivals were sent, and the verdict.
import ./calendar
import ./history { History }
import ./motion { Move, Origin }
import ./plan { Arrival, Plan }
import ./referee { Tally, Verdict }

// Wide enough for a day in February and a gap.
const day_width = 8

// The copies that a ball becomes, in the order that it lives them, starting with itself.
fn lifetime(history: History, first: Origin) -> List<Origin> {
  moves = history.moves()
  var copies = List<Origin>(), current = first
  while moves.any(move => move.ball.origin == current) and not copies.has(current) {
    copies.push(current)
    last = moves.last_where(move => move.ball.origin == current) else panic("it has a move")
    :departs(arrival) = last.fate else break
    current = :arrived(arrival)
  }

  copies
}

// Ball 1 is the one that's thrown, ball 2 is its next copy, and so on. Any others come after those.
fn numbered_copies(history: History) -> List<Origin> {
  var copies = lifetime(history, :thrown)
  for move in history.moves().filter(each => each.fate is :appears) {
    for origin in lifetime(history, move.ball.origin) { copies.push_unique(origin) }
  }

  copies
}

pub fn diary(plan: Plan, history: History) -> List<Text> {
  copies = numbered_copies(history)
  var lines = List<Text>()
  for record in history.days {
    var label = calendar.name(record.day)
    for move in record.moves {
      number = 1 + (copies.find(move.ball.origin) else panic("every copy is numbered"))
      for event in events(plan, move) {
        lines.push("{label.pad_end(day_width)}Ball {number} {event}.")
        label = ""
      }
    }
  }

  lines
}

fn events(plan: Plan, move: Move) -> List<Text> {
  square = move.ball.square.name()
  heading = move.ball.heading.name
  var told = List<Text>()
  if move.is_knocked { told.push("is knocked {heading} at {square}") }

  match move.fate {
    :appears => told.push(match move.ball.origin {
      :thrown => "is thrown {heading}"
      :arrived(arrival) => "comes out of {describe_way(arrival)}, from the {source(arrival)}"
    })
    :rolls_on => if plan.tile(move.ball.square) is :catcher {
      told.push("rolls over the catcher's square, but it isn't last Tuesday")
    }
    :leaves_yard => told.push("rolls {heading} out of the yard from {square}")
    :sinks => told.push("sinks at {square}")
    :hits_thrower => told.push("hits you on the ankle, and stops")
    :caught => told.push("is caught")
    :departs(arrival) =>
      told.push("goes into {describe_way(arrival)}, bound for {calendar.name(arrival.day)}")
  }

  told
}

fn describe_way(arrival: Arrival) -> Text {
  "hoop {arrival.hoop.letter} heading {arrival.heading.name}"
}

fn source(arrival: Arrival) -> Str {
  if arrival.hoop.sends_back() { "future" } else { "past" }
}

fn departure_day(arrival: Arrival) -> Text { calendar.name(arrival.day - arrival.hoop.shift) }

pub fn describe_arrival(arrival: Arrival) -> Text {
  "{calendar.name(arrival.day)}, {describe_way(arrival)}"
}

// A line for each arrival that was declared or sent, earliest first.
pub fn ledger(plan: Plan, history: History) -> List<Text> {
  referee.tally(plan.arrivals, history.sent_back())
    .map(tally => "  {describe_arrival(tally.arrival)}: {status(tally)}")
}

// No arrival is declared twice or sent twice, so a contradiction lacks one side or the other. If
// this is false, it was never sent.
fn was_not_declared(contradiction: Tally) -> Bool { contradiction.times_declared == 0 }

fn status(tally: Tally) -> Text {
  sent = "sent on {departure_day(tally.arrival)}"
  if not tally.is_contradiction() { return "declared, and {sent}" }
  if was_not_declared(tally) { "{sent}, but NOT DECLARED" } else { "declared, but NEVER SENT" }
}

// The verdict, as paragraphs.
pub fn conclusion(history: History, verdict: Verdict) -> List<Text> {
  claim result.size >= 2
  claim (result[0] == "The ball reaches the catcher.") == history.has_catch()
  claim match verdict {
    :won => result[1].starts_with("YOU WIN!")
    :missed => result[1].starts_with("MISSED.")
    :rejected(found) =>
      result[1] == "REJECTED. The earliest contradiction is on {calendar.name(found.arrival.day)}."
  }

  var paragraphs: List<Text> = [
    if history.has_catch() {
      "The ball reaches the catcher."
    } else {
      "No ball reaches the catcher."
    },
  ]

  match verdict {
    :rejected(contradiction) => paragraphs.append(explain(contradiction))
    :missed => paragraphs.push("MISSED. This history agrees with itself, but it doesn't win.")
    :won => {
      paragraphs.push("YOU WIN! This history agrees with itself.")
      unthrown = numbered_copies(history).size - lifetime(history, :thrown).size
      if unthrown > 0 { paragraphs.push(describe_unthrown(unthrown)) }
    }
  }

  paragraphs
}

fn describe_unthrown(count: Int) -> Text {
  if count == 1 {
    return "One of those balls was never thrown. It only exists because it sent itself."
  }

  "{count} of those balls were never thrown. "
    + "They only exist because they sent themselves, or each other."
}

fn explain(contradiction: Tally) -> List<Text> {
  arrival = contradiction.arrival
  way = describe_way(arrival)
  var paragraphs: List<Text> = [
    "REJECTED. The earliest contradiction is on {calendar.name(arrival.day)}.",
  ]

  if was_not_declared(contradiction) {
    paragraphs.append([
      "No ball comes out of {way}, but one goes in that way on {departure_day(arrival)}.",
      how_to_declare(arrival),
    ])
  } else if arrival.day - arrival.hoop.shift > calendar.last_day {
    paragraphs.append([
      "A ball comes out of {way}, but it would have to go in on {departure_day(arrival)}.",
      "That's after day {calendar.last_day}, when any ball that's still rolling is lost.",
    ])
  } else {
    paragraphs.push(
      "A ball comes out of {way}, but none goes in that way on {departure_day(arrival)}."
    )
  }

  paragraphs
}

fn how_to_declare(arrival: Arrival) -> Text {
  if arrival.day < calendar.first_day { return "That's before day 1, so it can't be declared." }
  "To say that it arrived: {arrival.declare_line()}"
}
