// Says what a player should type and read in one of the model's worlds. Like the model, it shares
// no code with the game.
import ./model { Outcome, Sighting, Ticket, World }

fn day_name(day: Int) -> Text {
  weekday = ["Sun", "Mon", "Tue", "Wed", "Thu", "Fri", "Sat"][(day + 35) % 7]
  if day < 1 { return "{weekday} {31 + day} January" }
  if day > 28 { "{weekday} {day - 28} March" } else { "{weekday} {day}" }
}

fn turns(dx: Int, dy: Int) -> Int { model.steps.find((dx, dy)) else panic("not a step") }

fn direction(dx: Int, dy: Int) -> Str { ["north", "east", "south", "west"][turns(dx, dy)] }

pub fn square_name(x: Int, y: Int) -> Text { "{"abcdefg"[x..x + 1]}{y + 1}" }

fn way(ticket: Ticket) -> Text {
  "hoop {ticket.hoop} heading {direction(ticket.dx, ticket.dy)}"
}

pub fn declaration(ticket: Ticket) -> Text {
  "declare {ticket.day} {ticket.hoop} {direction(ticket.dx, ticket.dy)}"
}

fn sent_on(world: World, ticket: Ticket) -> Text {
  day_name(ticket.day - world.shifts[ticket.hoop])
}

// The lines that set up the world's plan.
pub fn commands(world: World) -> List<Text> {
  var lines = world.placed.map(((x, y)) => "place {square_name(x, y)} {world.picture[y][x]}")
  lines.push("throw {world.throw.day} {direction(world.throw.dx, world.throw.dy)}")
  lines + world.declared.map(declaration)
}

// The list of arrivals from the future.
pub fn ledger(world: World, outcome: Outcome) -> List<Text> {
  world.tickets_in_order(outcome).map(ticket => {
    status = match (world.declared.has(ticket), outcome.sent.has(ticket)) {
      (true, true) => "declared, and sent on {sent_on(world, ticket)}"
      (true, false) => "declared, but NEVER SENT"
      (false, _) => "sent on {sent_on(world, ticket)}, but NOT DECLARED"
    }

    "  {day_name(ticket.day)}, {way(ticket)}: {status}"
  })
}

// The thrown ball's start, and those of the copies that it becomes, as far as they're seen.
fn thrown_copies(world: World, outcome: Outcome) -> List<Ticket> {
  var copies: List<Ticket> = [world.throw]
  loop {
    latest = copies[copies.size - 1]
    departure = outcome.sightings.first_where(
      each => each.roller.ticket == latest and each.event is :departs
    ) else return copies
    next = world.ticket_for(departure)
    if not outcome.sightings.any(each => each.roller.ticket == next) { return copies }
    copies.push(next)
  }
}

// Whether the ball that's caught is the one that was thrown, however many hoops later.
pub fn thrown_ball_is_caught(world: World, outcome: Outcome) -> Bool {
  copies = thrown_copies(world, outcome)
  outcome.sightings.any(each => each.event is :caught and copies.has(each.roller.ticket))
}

// The verdict, on one line.
pub fn conclusion(world: World, outcome: Outcome) -> Text {
  opening = if outcome.has_catch() {
    "The ball reaches the catcher."
  } else {
    "No ball reaches the catcher."
  }

  verdict = match world.ruling(outcome) {
    :won => "YOU WIN! This history agrees with itself.{remark_on_unthrown(world, outcome)}"
    :missed => "MISSED. This history agrees with itself, but it doesn't win."
    :rejected(ticket, _, _) =>
      "REJECTED. The earliest contradiction is on {day_name(ticket.day)}. {reason(world, ticket)}"
  }

  "{opening} {verdict}"
}

fn remark_on_unthrown(world: World, outcome: Outcome) -> Text {
  thrown = thrown_copies(world, outcome)
  match outcome.sightings.count(
    each => each.event is :appears and not thrown.has(each.roller.ticket)
  ) {
    0 => ""
    1 => " One of those balls was never thrown. It only exists because it sent itself."
    count => " {count} of those balls were never thrown. "
      + "They only exist because they sent themselves, or each other."
  }
}

fn reason(world: World, ticket: Ticket) -> Text {
  that_way = "goes in that way on {sent_on(world, ticket)}."
  if sent_on(world, ticket).ends_with("March") {
    return "A ball comes out of {way(ticket)}, but it would have to go in on {sent_on(world, ticket)}. "
      + "That's after day 28, when any ball that's still rolling is lost."
  }

  if world.declared.has(ticket) {
    return "A ball comes out of {way(ticket)}, but none {that_way}"
  }

  advice = if ticket.day < 1 {
    "That's before day 1, so it can't be declared."
  } else {
    "To say that it arrived: {declaration(ticket)}"
  }

  "No ball comes out of {way(ticket)}, but one {that_way} {advice}"
}

// What the diary should say of one ball, with a line such as "Tue 9: is caught." for each event.
fn story(world: World, outcome: Outcome, ticket: Ticket) -> List<Text> {
  var lines = List<Text>()
  for sighting in outcome.sightings.filter(each => each.roller.ticket == ticket) {
    for deed in deeds(world, sighting) { lines.push("{day_name(sighting.day)}: {deed}.") }
  }

  lines
}

fn deeds(world: World, sighting: Sighting) -> List<Text> {
  roller = sighting.roller
  square = square_name(roller.x, roller.y)
  heading = direction(roller.dx, roller.dy)
  knock: List<Text> = if sighting.is_knocked { ["is knocked {heading} at {square}"] } else { [] }
  deed: Text = match sighting.event {
    :appears if roller.ticket.hoop == 'T' => "is thrown {heading}"
    :appears => {
      source = if world.shifts[roller.ticket.hoop] < 0 { "future" } else { "past" }
      "comes out of {way(roller.ticket)}, from the {source}"
    }
    :rolls_on if world.picture[roller.y][roller.x] == 'C' =>
      "rolls over the catcher's square, but it isn't last Tuesday"
    :rolls_on => return knock
    :leaves_yard => "rolls {heading} out of the yard from {square}"
    :sinks => "sinks at {square}"
    :hits_thrower => "hits you on the ankle, and stops"
    :caught => "is caught"
    :departs => {
      next = world.ticket_for(sighting)
      "goes into {way(next)}, bound for {day_name(next.day)}"
    }
  }

  knock + [deed]
}

// The stories of balls 1, 2 and so on, for as long as those are copies of the thrown ball.
pub fn thrown_stories(world: World, outcome: Outcome) -> List<List<Text>> {
  thrown_copies(world, outcome).map(ticket => story(world, outcome, ticket))
}

pub fn all_stories(world: World, outcome: Outcome) -> List<List<Text>> {
  outcome.sightings
    .filter(each => each.event is :appears)
    .map(each => story(world, outcome, each.roller.ticket))
}

// The name and then the rows of each day that has a ball.
pub fn frames(world: World, outcome: Outcome) -> List<List<Text>> {
  var frames = List<List<Text>>()
  for day in 1..=28 {
    today = outcome.sightings.filter(each => each.day == day)
    if today.is_empty() { continue }

    rows = List.filled_by(5, y => List.filled_by(7, x => mark(world, today, x, y)).join(" "))
    frames.push([day_name(day)] + rows)
  }

  frames
}

fn mark(world: World, today: [Sighting], x: Int, y: Int) -> Text {
  here = today.filter(
    each => (each.roller.x, each.roller.y) == (x, y) and each.event is not :leaves_yard
  )
  only = here.first() else return "{world.picture[y][x]}"
  if here.any(each => each.event is :caught) { return "@" }
  if here.any(each => each.is_knocked) { return "*" }
  if here.size > 1 { return "{here.size}" }
  if only.event is :departs | :sinks | :hits_thrower { return "o" }
  ["^", ">", "v", "<"][turns(only.roller.dx, only.roller.dy)]
}
