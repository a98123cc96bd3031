// Compares whole histories with a plain model of the rules, on crowded random yards. The model
// works on the yard's picture and on pairs of steps, and shares no code with the game.
import random
import ./grid { Heading }
import ./history
import ./plan { Plan, Throw }
import ./referee
import ./yard { Yard }

// The steps east and south for each heading, clockwise from north.
const steps = [(0, -1), (1, 0), (0, 1), (-1, 0)]

data Roller { x: Int, y: Int, dx: Int, dy: Int }
data Ticket { day: Int, hoop: Char, dx: Int, dy: Int }

data World {
  picture: List<List<Char>>,
  shifts: Map<Char, Int>,
  throw: Ticket,
  declared: List<Ticket>,
}

data Outcome { sightings: List<Text>, sent: List<Ticket>, is_caught: Bool }

fn World.roller_for(self, ticket: Ticket) -> Roller {
  for y, row in @picture {
    if row.find(ticket.hoop) is some(x) { return Roller { x, y, dx: ticket.dx, dy: ticket.dy } }
  }

  panic("not in the picture")
}

fn touch(a: Roller, b: Roller) -> Bool {
  // Positions are doubled, so that half a day's roll is a whole number.
  [1, 2].any(
    half_days => 2 * a.x + half_days * a.dx == 2 * b.x + half_days * b.dx
      and 2 * a.y + half_days * a.dy == 2 * b.y + half_days * b.dy
  )
}

fn World.run(self) -> Outcome {
  var outcome = Outcome { sightings: [], sent: [], is_caught: false }
  var rollers = List<Roller>(), tickets = @declared + [@throw]
  for day in 1..=28 {
    var next = List<Roller>()
    for i, roller in rollers {
      x = roller.x + roller.dx
      y = roller.y + roller.dy
      if not (0 <= x < 7 and 0 <= y < 5) { continue }

      var step = (roller.dx, roller.dy)
      if rollers.count(other => touch(roller, other)) > 1 { step = (-step.1, step.0) }
      symbol = @picture[y][x]
      if symbol == '/' { step = (-step.1, -step.0) }
      if symbol == '\\' { step = (step.1, step.0) }
      if symbol == '#' { step = (-step.0, -step.1) }

      if @shifts.get(symbol) is some(shift) {
        ticket = Ticket { day: day + shift, hoop: symbol, dx: step.0, dy: step.1 }
        if shift < 0 { outcome.sent.push(ticket) } else { tickets.push(ticket) }
      } else if symbol == 'C' and day == 9 {
        outcome.is_caught = true
      } else if symbol != '~' and symbol != 'T' {
        next.push(Roller { x, y, dx: step.0, dy: step.1 })
      }
    }

    for ticket in tickets {
      if ticket.day == day { next.push(@roller_for(ticket)) }
    }

    for r in next { outcome.sightings.push("{day}: {r.x} {r.y} {(r.dx, r.dy)}") }
    rollers = next
  }

  outcome
}

fn World.verdict(self) -> Text {
  outcome = @run()
  for day in -28..=28 {
    for ticket in (@declared + outcome.sent).filter(each => each.day == day) {
      if @declared.count(t => t == ticket) != 1 or outcome.sent.count(t => t == ticket) != 1 {
        return "rejected on {day}"
      }
    }
  }

  if outcome.is_caught { "won" } else { "missed" }
}

fn random_world(edit rng: random.Rng) -> World {
  // With only one catcher, hardly any random history would win.
  var symbols = `TCCCCCCCCXYZ~###///\\\`.pad_end(35, '.').char_list()
  rng.shuffle(edit symbols)
  (dx, dy) = steps[rng.below(4)]
  var world = World {
    picture: List.filled_by(5, y => copy symbols[7 * y..7 * y + 7]),
    shifts: Map.of_pairs([
      ('X', -1 - rng.below(6)),
      ('Y', -5 - rng.below(9)),
      ('Z', 1 + rng.below(4)),
    ]),
    throw: Ticket { day: 12 + rng.below(3), hoop: 'T', dx, dy },
    declared: [],
  }

  // Half of the worlds are crowded with guesses, which are close in time so that the balls meet.
  for _ in 0..rng.below(2) * rng.below(16) {
    step = steps[rng.below(4)]
    hoop = ['X', 'Y'][rng.below(2)]
    world.declared.push_unique(Ticket { day: 7 + rng.below(8), hoop, dx: step.0, dy: step.1 })
  }

  world
}

fn heading_of(ticket: Ticket) -> Heading {
  Heading.all[steps.find((ticket.dx, ticket.dy)) else panic("not a step")]
}

fn plan_for(world: World) -> Plan {
  rows = world.picture.map(row => row.map(symbol => "{symbol}").join(""))
  shifts = world.shifts.map((letter, shift) => (letter, yard.Shift(shift)))
  var plan = Plan(Yard(rows.map(row => row[..]), shifts, 0))
  plan.aim(Throw { day: world.throw.day, heading: heading_of(world.throw) })
  for ticket in world.declared { plan.declare(ticket.day, ticket.hoop, heading_of(ticket)) }
  plan
}

// Returns the verdict, once the game and the model agree on it and on where every ball was.
fn compare(world: World) -> Text {
  plan = plan_for(world)
  played = history.play_out(plan)
  var sightings = List<Text>()
  for record in played.days {
    for move in record.moves.filter(each => each.stays_in_play()) {
      square = move.ball.square
      sightings.push("{record.day}: {square.column} {square.row} {steps[Int(move.ball.heading)]}")
    }
  }

  verdict = match referee.judge(plan, played) {
    :won => "won"
    :missed => "missed"
    :rejected(found) => "rejected on {found.arrival.day}"
  }

  expect sightings.sorted() == world.run().sightings.sorted()
  expect verdict == world.verdict()
  verdict
}

test "histories and verdicts match the model" {
  var rng = random.new(1), verdicts = Map<Text, Int>()
  for _ in 0..10_000 {
    var world = random_world(edit rng)

    // Declaring what was sent last time often settles into a consistent history.
    for _ in 0..3 {
      verdicts.increment(compare(world))
      world.declared = world.run().sent.filter(ticket => ticket.day >= 1)
    }
  }

  // The worlds have to reach each kind of verdict often enough to test it.
  for verdict in ["won", "missed", "rejected on 7"] { expect verdicts[verdict] >= 20 }
}
