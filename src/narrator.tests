// Says what a player should type and read in one of the model's worlds. Like the model, it shares
// no code with the game.
import ./model { Outcome, Sighting, Ticket, World }

fn day_name(day: Int) -> Text {
  weekday = ["Sun", "Mon", "Tue", "Wed", "Thu", "Fri", "Sat"][(day + 35) % 7]
  if day < 1 { return "{weekday} {31 + day} January" }
  if day > 28 { "{weekday} {day - 28} March" } else { "{weekday} {day}" }
}

fn turns(dx: Int, dy: Int) -> Int { model.steps.find((dx, dy)) else panic("not a step") }

fn direction(dx: Int, dy: Int) -> Str { ["north", "east", "south", "west"][turns(dx, dy)] }

fn square_name(x: Int, y: Int) -> Text { "{"abcdefg"[x..x + 1]}{y + 1}" }

fn way(ticket: Ticket) -> Text {
  "hoop {ticket.hoop} heading {direction(ticket.dx, ticket.dy)}"
}

fn declaration(ticket: Ticket) -> Text {
  "declare {ticket.day} {ticket.hoop} {direction(ticket.dx, ticket.dy)}"
}

fn sent_on(world: World, ticket: Ticket) -> Text {
  day_name(ticket.day - world.shifts[ticket.hoop])
}

// The lines that set up the world's plan.
pub fn commands(world: World) -> List<Text> {
  var lines = world.placed.map(((x, y)) => "place {square_name(x, y)} {world.picture[y][x]}")
  lines.push("throw {world.throw.day} {direction(world.throw.dx, world.throw.dy)}")
  lines + world.declared.map(declaration)
}

// The list of arrivals from the future.
pub fn ledger(world: World, outcome: Outcome) -> List<Text> {
  world.tickets_in_order(outcome).map(ticket => {
    status = match (world.declared.has(ticket), outcome.sent.has(ticket)) {
      (true, true) => "declared, and sent on {sent_on(world, ticket)}"
      (true, false) => "declared, but NEVER SENT"
      (false, _) => "sent on {sent_on(world, ticket)}, but NOT DECLARED"
    }

    "  {day_name(ticket.day)}, {way(ticket)}: {status}"
  })
}

// The thrown ball's start, and those of the copies that it becomes, as far as they're seen.
fn thrown_copies(world: World, outcome: Outcome) -> List<Ticket> {
  var copies: List<Ticket> = [world.throw]
  loop {
    latest = copies[copies.size - 1]
    departure = outcome.sightings.first_where(
      each => each.roller.ticket == latest and each.event is :departs
    ) else return copies
    next = world.ticket_for(departure)
    if not outcome.sightings.any(each => each.roller.ticket == next) { return copies }
    copies.push(next)
  }
}

// Whether the ball that's caught is the one that was thrown, however many hoops later.
pub fn thrown_ball_is_caught(world: World, outcome: Outcome) -> Bool {
  copies = thrown_copies(world, outcome)
  outcome.sightings.any(each => each.event is :caught and copies.has(each.roller.ticket))
}

// The verdict, on one line.
pub fn conclusion(world: World, outcome: Outcome) -> Text {
  opening = if outcome.has_catch() {
    "The ball reaches the catcher."
  } else {
    "No ball reaches the catcher."
  }

  verdict = match world.ruling(outcome) {
    :won => "YOU WIN! This history agrees with itself."
      + if has_unthrown_ball(world, outcome) {
        " One of those balls was never thrown. It only exists because it sent itself."
      } else {
        ""
      }
    :missed => "MISSED. This history agrees with itself, but it doesn't win."
    :rejected(ticket, _, _) =>
      "REJECTED. The earliest contradiction is on {day_name(ticket.day)}. {reason(world, ticket)}"
  }

  "{opening} {verdict}"
}

fn has_unthrown_ball(world: World, outcome: Outcome) -> Bool {
  outcome.sightings.count(each => each.event is :appears) > thrown_copies(world, outcome).size
}

fn reason(world: World, ticket: Ticket) -> Text {
  that_way = "goes in that way on {sent_on(world, ticket)}."
  if world.declared.has(ticket) {
    return "A ball comes out of {way(ticket)}, but none {that_way}"
  }

  advice = if ticket.day < 1 {
    "That's before day 1, so it can't be declared."
  } else {
    "To say that it arrived: {declaration(ticket)}"
  }

  "No ball comes out of {way(ticket)}, but one {that_way} {advice}"
}
