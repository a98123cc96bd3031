// Compares whole histories with a plain model of the rules, on crowded random yards. The model
// works on the yard's picture and on pairs of steps, and shares no code with the game.
import random
import ./grid { Heading, Square }
import ./history
import ./motion { Move }
import ./plan { Arrival, Plan, Throw }
import ./referee
import ./yard { Yard }

// The steps east and south for each heading, clockwise from north.
pub const steps = [(0, -1), (1, 0), (0, 1), (-1, 0)]

// A ball's start: from a hoop, or from 'T' for the throw.
pub data Ticket { day: Int, hoop: Char, dx: Int, dy: Int }
pub data Roller { ticket: Ticket, x: Int, y: Int, dx: Int, dy: Int }

pub type Event = appears | rolls_on | leaves_yard | sinks | hits_thrower | caught | departs
pub data Sighting { day: Int, roller: Roller, event: Event, is_knocked: Bool = false }

pub data World {
  picture: List<List<Char>>,
  // The deflectors in the picture that are the player's, by column and row.
  placed: List<(Int, Int)>,
  shifts: Map<Char, Int>,
  throw: Ticket,
  declared: List<Ticket>,
}

pub data Outcome { sightings: List<Sighting>, sent: List<Ticket> }

pub type Ruling = won | missed | rejected(Ticket, times_declared: Int, times_sent: Int)

fn World.roller_for(self, ticket: Ticket) -> Roller {
  for y, row in @picture {
    if row.find(ticket.hoop) is some(x) {
      return Roller { ticket, x, y, dx: ticket.dx, dy: ticket.dy }
    }
  }

  panic("not in the picture")
}

fn touch(a: Roller, b: Roller) -> Bool {
  // Positions are doubled, so that half a day's roll is a whole number.
  [1, 2].any(
    half_days => 2 * a.x + half_days * a.dx == 2 * b.x + half_days * b.dx
      and 2 * a.y + half_days * a.dy == 2 * b.y + half_days * b.dy
  )
}

fn World.roll(self, day: Int, roller: Roller, rollers: [Roller]) -> Sighting {
  x = roller.x + roller.dx
  y = roller.y + roller.dy
  if not (0 <= x < 7 and 0 <= y < 5) { return Sighting { day, roller, event: :leaves_yard } }

  var step = (roller.dx, roller.dy)
  is_knocked = rollers.count(other => touch(roller, other)) > 1
  if is_knocked { step = (-step.1, step.0) }
  symbol = @picture[y][x]
  if symbol == '/' { step = (-step.1, -step.0) }
  if symbol == '\\' { step = (step.1, step.0) }
  if symbol == '#' { step = (-step.0, -step.1) }

  event: Event = match symbol {
    'W' | 'X' | 'Y' | 'Z' => :departs
    'C' if day == 9 => :caught
    '~' => :sinks
    'T' => :hits_thrower
    else => :rolls_on
  }

  Sighting { day, roller: Roller { ..roller, x, y, dx: step.0, dy: step.1 }, event, is_knocked }
}

// The start that a ball makes by going into a hoop.
pub fn World.ticket_for(self, departure: Sighting) -> Ticket {
  roller = departure.roller
  hoop = @picture[roller.y][roller.x]
  Ticket { day: departure.day + @shifts[hoop], hoop, dx: roller.dx, dy: roller.dy }
}

pub fn World.run(self) -> Outcome {
  var outcome = Outcome { sightings: [], sent: [] }
  var rollers = List<Roller>(), tickets = @declared + [@throw]
  for day in 1..=28 {
    var next = List<Roller>()
    for roller in rollers {
      sighting = @roll(day, roller, rollers)
      outcome.sightings.push(sighting)
      if sighting.event is :rolls_on { next.push(sighting.roller) }
      if sighting.event is :departs {
        ticket = @ticket_for(sighting)
        if ticket.day < day { outcome.sent.push(ticket) } else { tickets.push(ticket) }
      }
    }

    for ticket in tickets.filter(each => each.day == day) {
      roller = @roller_for(ticket)
      outcome.sightings.push(Sighting { day, roller, event: :appears })
      next.push(roller)
    }

    rollers = next
  }

  outcome
}

pub fn Outcome.has_catch(self) -> Bool { @sightings.any(sighting => sighting.event is :caught) }

// Each ticket that was declared or sent, by day, then by hoop, and then clockwise from north.
pub fn World.tickets_in_order(self, outcome: Outcome) -> List<Ticket> {
  var tickets = List<Ticket>()
  for day in -27..=28 {
    for hoop in ['W', 'X', 'Y', 'Z'] {
      for (dx, dy) in steps {
        ticket = Ticket { day, hoop, dx, dy }
        if @declared.has(ticket) or outcome.sent.has(ticket) { tickets.push(ticket) }
      }
    }
  }

  tickets
}

pub fn World.ruling(self, outcome: Outcome) -> Ruling {
  for ticket in @tickets_in_order(outcome) {
    times_declared = @declared.count(other => other == ticket)
    times_sent = outcome.sent.count(other => other == ticket)
    if (times_declared, times_sent) != (1, 1) {
      return :rejected(ticket, times_declared, times_sent)
    }
  }

  if outcome.has_catch() { :won } else { :missed }
}

// The picture and the plan, flipped from left to right. The rules stay as they are.
pub fn World.flipped(self) -> World {
  World {
    picture: @picture.map(row => row.reversed().map(symbol => match symbol {
      '/' => '\\'
      '\\' => '/'
      else => symbol
    })),
    placed: @placed.map(((x, y)) => (6 - x, y)),
    shifts: @shifts,
    throw: Ticket { ..@throw, dx: -@throw.dx },
    declared: @declared.map(ticket => Ticket { ..ticket, dx: -ticket.dx }),
  }
}

fn random_world(edit rng: random.Rng) -> World {
  // With only one catcher, hardly any random history would win.
  var symbols = `TCCCCCCCCXYZ~###///\\\`.pad_end(35, '.').char_list()
  rng.shuffle(edit symbols)
  (dx, dy) = steps[rng.below(4)]
  var world = World {
    picture: List.filled_by(5, y => copy symbols[7 * y..7 * y + 7]),
    placed: [],
    shifts: Map.of_pairs([
      ('X', -1 - rng.below(6)),
      ('Y', -5 - rng.below(9)),
      ('Z', 1 + rng.below(4)),
    ]),
    throw: Ticket { day: 12 + rng.below(3), hoop: 'T', dx, dy },
    declared: [],
  }

  for at, symbol in symbols {
    if symbol is '/' | '\\' and rng.below(2) == 0 { world.placed.push((at % 7, at / 7)) }
  }

  // Half of the worlds are crowded with guesses, which are close in time so that the balls meet.
  for _ in 0..rng.below(2) * rng.below(16) {
    step = steps[rng.below(4)]
    hoop = ['X', 'Y'][rng.below(2)]
    world.declared.push_unique(Ticket { day: 7 + rng.below(8), hoop, dx: step.0, dy: step.1 })
  }

  world
}

fn heading_of(ticket: Ticket) -> Heading {
  Heading.all[steps.find((ticket.dx, ticket.dy)) else panic("not a step")]
}

// The world's yard, before the player has placed anything.
pub fn World.yard(self) -> Yard {
  var picture = copy @picture
  for (x, y) in @placed { picture[y][x] = '.' }
  rows = picture.map(row => row.map(symbol => "{symbol}").join(""))
  shifts = @shifts.map((letter, shift) => (letter, yard.Shift(shift)))
  Yard(rows.map(row => row[..]), shifts, @placed.size)
}

pub fn plan_for(world: World) -> Plan {
  var plan = Plan(world.yard())
  for (column, row) in world.placed {
    plan.place(
      Square { column, row },
      if world.picture[row][column] == '/' { :rising } else { :falling },
    )
  }

  plan.aim(Throw { day: world.throw.day, heading: heading_of(world.throw) })
  for ticket in world.declared { plan.declare(ticket.day, ticket.hoop, heading_of(ticket)) }
  plan
}

fn ticket_of(arrival: Arrival) -> Ticket {
  (dx, dy) = steps[Int(arrival.heading)]
  Ticket { day: arrival.day, hoop: arrival.hoop.letter, dx, dy }
}

pub fn world_for(plan: Plan) -> World {
  throw = plan.throw else panic("a world has a throw")
  (dx, dy) = steps[Int(throw.heading)]
  World {
    picture: List.filled_by(5, row => {
      List.filled_by(7, column => plan.tile(Square { column, row }).symbol())
    }),
    placed: plan.deflectors.map((square, _) => (Int(square.column), Int(square.row))),
    shifts: Map.of(plan.yard.hoops, hoop => (hoop.letter, Int(hoop.shift))),
    throw: Ticket { day: throw.day, hoop: 'T', dx, dy },
    declared: plan.arrivals.map(ticket_of),
  }
}

fn sighting_of(world: World, day: Int, move: Move) -> Sighting {
  ball = move.ball
  ticket = if ball.origin is :arrived(arrival) { ticket_of(arrival) } else { world.throw }
  (dx, dy) = steps[Int(ball.heading)]
  event: Event = match move.fate {
    :appears => :appears
    :rolls_on => :rolls_on
    :leaves_yard => :leaves_yard
    :sinks => :sinks
    :hits_thrower => :hits_thrower
    :caught => :caught
    :departs(_) => :departs
  }

  roller = Roller { ticket, x: ball.square.column, y: ball.square.row, dx, dy }
  Sighting { day, roller, event, is_knocked: move.is_knocked }
}

// The game and the model have to agree on all that every ball did, and on the verdict.
fn compare(world: World, outcome: Outcome) {
  plan = plan_for(world)
  played = history.play_out(plan)
  sightings =
    played.days.flat_map(record => record.moves.map(move => sighting_of(world, record.day, move)))
  expect sightings.size == outcome.sightings.size
  for sighting in outcome.sightings { expect sightings.has(sighting) }

  ruling: Ruling = match referee.judge(plan, played) {
    :won => :won
    :missed => :missed
    :rejected(found) => :rejected(ticket_of(found.arrival), found.times_declared, found.times_sent)
  }

  expect ruling == world.ruling(outcome)
}

// Tries three plans in each of `count` random yards.
pub fn each_world<E>(count: Int, visit: fn(World, Outcome) fails E) {
  var rng = random.new(1)
  for _ in 0..count {
    var world = random_world(edit rng)

    // Declaring what was sent last time often settles into a consistent history.
    for _ in 0..3 {
      outcome = world.run()
      visit(world, outcome)
      world.declared = outcome.sent.filter(ticket => ticket.day >= 1)
    }
  }
}

// Tries an arrival on each day of the calendar, in each of `count` random yards. The throw's own
// arrivals are declared too, so that the new one is often the earliest contradiction.
pub fn each_day_declared<E>(count: Int, visit: fn(World, Outcome) fails E) {
  var rng = random.new(1)
  for _ in 0..count {
    var world = World { ..random_world(edit rng), declared: [] }
    sent = world.run().sent.filter(ticket => ticket.day >= 1)
    for day in 1..=28 {
      (dx, dy) = steps[rng.below(4)]
      world.declared = sent
      world.declared.push_unique(Ticket { day, hoop: ['X', 'Y'][rng.below(2)], dx, dy })
      visit(world, world.run())
    }
  }
}

// Tries every throw in the world's yard, with none, some and all of its declarations.
pub fn each_plan_near<E>(start: World, visit: fn(World, Outcome) fails E) {
  for day in 12..=14 {
    for (dx, dy) in steps {
      for count in 0..=start.declared.size {
        throw = Ticket { day, hoop: 'T', dx, dy }
        world = World { ..start, throw, declared: copy start.declared[..count] }
        visit(world, world.run())
      }
    }
  }
}

// Tries `count` wins that have balls from nowhere, which a random yard hardly ever does. A ball in
// the ring at Y sends itself, and two between the posts at Z send each other.
pub fn each_looped_world<E>(count: Int, visit: fn(World, Outcome) fails E) {
  picture = ["T.X.C..", ".......", `/Y\#Z.#`, `\./....`, "......."]
  var rng = random.new(1)
  for _ in 0..count {
    var world = World {
      picture: picture.map(row => row.char_list()),
      placed: [],
      shifts: Map.of_pairs([('X', -7), ('Y', -6), ('Z', -3)]),
      throw: Ticket { day: 12, hoop: 'T', dx: 1, dy: 0 },
      declared: [Ticket { day: 7, hoop: 'X', dx: 1, dy: 0 }],
    }

    for _ in 0..rng.below(4) {
      world.declared.push_unique(Ticket { day: 1 + rng.below(22), hoop: 'Y', dx: 1, dy: 0 })
    }

    if rng.below(2) == 0 {
      day = 1 + rng.below(24)
      world.declared.push(Ticket { day, hoop: 'Z', dx: 1, dy: 0 })
      world.declared.push(Ticket { day: day + 1, hoop: 'Z', dx: -1, dy: 0 })
    }

    visit(world, world.run())
  }
}

test "histories and verdicts match the model" {
  var seen = Map<Text, Int>()
  each_world(10_000, (world, outcome) => {
    compare(world, outcome)
    match world.ruling(outcome) {
      :won => seen.increment("won")
      :missed => seen.increment("missed")
      :rejected(ticket, _, times_sent) => {
        seen.increment("rejected on {ticket.day}")
        seen.increment(if times_sent == 0 { "never sent" } else { "not declared" })
      }
    }

    if outcome.sightings.any(
      each => each.is_knocked and world.placed.has((each.roller.x, each.roller.y))
    ) {
      seen.increment("a knock on the player's deflector")
    }
  })

  // The worlds have to reach each of these often enough to test it.
  for kind in [
    "won",
    "missed",
    "rejected on 7",
    "rejected on 0",
    "never sent",
    "not declared",
    "a knock on the player's deflector",
  ] {
    expect seen[kind] >= 20
  }
}
