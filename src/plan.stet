// What the player chooses in a yard: the deflectors, the throw and the arrivals from the future.
import ./calendar { ThrowDay }
import ./grid { Heading, Slant, Square }
import ./yard { Allowance, Hoop, Piece, Tile, Yard, has_only_put, is_mirror_image }

pub data Throw { day: ThrowDay, heading: Heading }

// A ball coming out of a hoop. A departure is described by the arrival that it makes, so the two
// match when they're equal. That's also why the day may be outside the calendar.
pub data Arrival { day: Int, hoop: Hoop, heading: Heading }

// Arrivals are ordered by day, then by hoop, and then clockwise from north.
pub fn Arrival.order(self) -> (Int, Char, Int) { (@day, @hoop.letter, Int(@heading)) }

// The line that a player types to declare it.
pub fn Arrival.declare_line(self) -> Text { "declare {@day} {@hoop.letter} {@heading.name}" }

fn Arrival.mirrored(self) -> Arrival {
  Arrival { ..self, hoop: @hoop.mirrored(), heading: @heading.mirrored() }
}

pub table Refusal    | message: Str {
  not_grass          | "A deflector can only stand on empty grass."
  no_deflector_left  | "You have no deflector to place."
  no_deflector_there | "None of your deflectors is there."
  no_such_hoop       | "This yard has no such hoop."
  hoop_sends_forward | "That hoop sends balls forward, and they come out by themselves."
  already_declared   | "You've already declared that arrival."
  not_declared       | "You haven't declared that arrival."
  square_in_use      | "That square holds you, the catcher or one of your deflectors."
  too_many_placed    | "Remove some of your deflectors first."
}

pub type Plan {
  pub readonly yard: Yard,
  pub readonly deflectors: Map<Square, Slant> = Map(),
  pub readonly throw: Throw? = none,
  pub readonly arrivals: List<Arrival> = [],
}
  // The player has only the yard's deflectors, and they cover nothing but grass.
  claim @deflectors.size <= @yard.deflector_limit
  claim every square, _ in @deflectors { @yard.tile(square) is :grass }

  // Each arrival is from the future, at one of the yard's hoops, on a day that gets played, and is
  // declared once.
  claim every arrival in @arrivals { @yard.hoops.has(arrival.hoop) }
  claim every arrival in @arrivals {
    arrival.hoop.shift < 0 and calendar.first_day <= arrival.day <= calendar.last_day
  }
  claim every arrival in @arrivals { @arrivals.count(other => other == arrival) == 1 }

pub fn Plan.new(take yard: Yard) -> Plan {
  claim identical(result.yard, old yard)
  claim result.deflectors.is_empty() and result.throw is none and result.arrivals.is_empty()

  Plan { yard }
}

// What stands on a square, including the player's deflectors.
pub fn Plan.tile(self, square: Square) -> Tile {
  claim every placed, slant in @deflectors { placed != square or result == :deflector(slant) }
  claim @deflectors.has(square) or result == @yard.tile(square)

  if @deflectors.get(square) is some(slant) { :deflector(slant) } else { @yard.tile(square) }
}

pub fn Plan.aim(edit self, throw: Throw) {
  claim identical(self, Plan { ..old self, throw })

  @throw = throw
}

// Placing a deflector on one of the player's own turns it.
pub fn Plan.place(edit self, square: Square, slant: Slant) {
  claim succeeds
    == (@yard.tile(square) is :grass
      and ((old @deflectors).has(square) or (old @deflectors).size < @yard.deflector_limit))
  claim if succeeds { @deflectors.get(square) == slant }
  claim changes_only_square(old self, self, square)
  claim if fails { identical(self, old self) }

  if @yard.tile(square) is not :grass { fail Refusal.not_grass }
  if not @deflectors.has(square) and @deflectors.size >= @yard.deflector_limit {
    fail Refusal.no_deflector_left
  }

  @deflectors[square] = slant
}

pub fn Plan.remove(edit self, square: Square) {
  claim succeeds == (old @deflectors).has(square)
  claim not @deflectors.has(square)
  claim changes_only_square(old self, self, square)
  claim if fails { identical(self, old self) }

  if not @deflectors.has(square) { fail Refusal.no_deflector_there }
  _ = @deflectors.swap_remove(square)
}

pub spec fn changes_only_square(before: Plan, after: Plan, square: Square) -> Bool {
  identical(after.yard, before.yard)
    and after.throw == before.throw
    and after.arrivals == before.arrivals
    and every other: Square {
      other == square or after.deflectors.get(other) == before.deflectors.get(other)
    }
}

pub fn Plan.declare(edit self, day: calendar.Day, letter: Char, heading: Heading) {
  claim succeeds
    == ((any hoop in @yard.hoops { hoop.letter == letter and hoop.shift < 0 })
      and not (old self).declares(day, letter, heading))
  claim if succeeds { @declares(day, letter, heading) }
  claim changes_only_arrival(old self, self, day, letter, heading)
  claim if fails { identical(self, old self) }

  arrival = Arrival { day, hoop: @hoop(letter), heading }
  if not arrival.hoop.sends_back() { fail Refusal.hoop_sends_forward }
  if @arrivals.has(arrival) { fail Refusal.already_declared }
  @arrivals.push(arrival)
}

pub fn Plan.retract(edit self, day: calendar.Day, letter: Char, heading: Heading) {
  claim succeeds == (old self).declares(day, letter, heading)
  claim not @declares(day, letter, heading)
  claim changes_only_arrival(old self, self, day, letter, heading)
  claim if fails { identical(self, old self) }

  arrival = Arrival { day, hoop: @hoop(letter), heading }
  if not @arrivals.has(arrival) { fail Refusal.not_declared }
  @arrivals.retain(other => other != arrival)
}

spec fn Arrival.is_named(self, day: Int, letter: Char, heading: Heading) -> Bool {
  @day == day and @hoop.letter == letter and @heading == heading
}

pub spec fn Plan.declares(self, day: Int, letter: Char, heading: Heading) -> Bool {
  any arrival in @arrivals { arrival.is_named(day, letter, heading) }
}

pub spec fn changes_only_arrival(
  before: Plan,
  after: Plan,
  day: Int,
  letter: Char,
  heading: Heading,
) -> Bool {
  identical(after.yard, before.yard)
    and after.throw == before.throw
    and identical(after.deflectors, before.deflectors)
    and every other: Arrival {
      other.is_named(day, letter, heading)
        or after.arrivals.has(other) == before.arrivals.has(other)
    }
}

fn Plan.hoop(self, letter: Char) -> Hoop {
  @yard.hoops.first_where(hoop => hoop.letter == letter) else fail Refusal.no_such_hoop
}

// Changes a square of the yard itself.
pub fn Plan.put(edit self, square: Square, piece: Piece) {
  claim succeeds
    == ((old @yard).tile(square) is not :thrower | :catcher and not @deflectors.has(square))
  claim if succeeds { has_only_put(old @yard, @yard, square, piece) }
  claim follows_hoops(old self, self)
  claim if fails { identical(self, old self) }

  if @yard.tile(square) is :thrower | :catcher or @deflectors.has(square) {
    fail Refusal.square_in_use
  }

  @yard.put(square, piece)
  @arrivals = moved_to(@yard.hoops, @arrivals)
}

// The arrivals that can still be declared at these hoops, which are matched by their letters.
fn moved_to(hoops: [Hoop], arrivals: [Arrival]) -> List<Arrival> {
  var moved = List<Arrival>()
  for arrival in arrivals {
    hoop = hoops.first_where(each => each.letter == arrival.hoop.letter) else continue
    if hoop.sends_back() { moved.push_unique(Arrival { ..arrival, hoop }) }
  }

  moved
}

// The throw and the deflectors stay. So does each declaration, exactly if there's still a hoop of
// its letter that sends back.
pub spec fn follows_hoops(before: Plan, after: Plan) -> Bool {
  after.throw == before.throw
    and identical(after.deflectors, before.deflectors)
    and (every arrival in after.arrivals {
      before.declares(arrival.day, arrival.hoop.letter, arrival.heading)
    })
    and (every arrival in before.arrivals {
      after.declares(arrival.day, arrival.hoop.letter, arrival.heading)
        == any hoop in after.yard.hoops { hoop.letter == arrival.hoop.letter and hoop.shift < 0 }
    })
}

// Changes how many deflectors the yard gives.
pub fn Plan.allow(edit self, count: Allowance) {
  claim succeeds == (@deflectors.size <= count)
  claim if succeeds { allows_only(old self, self, count) }
  claim if fails { identical(self, old self) }

  if count < @deflectors.size { fail Refusal.too_many_placed }
  @yard.allow(count)
}

pub spec fn allows_only(before: Plan, after: Plan, count: Int) -> Bool {
  after.yard.deflector_limit == count
    and (every square: Square { after.yard.tile(square) == before.yard.tile(square) })
    and after.throw == before.throw
    and identical(after.deflectors, before.deflectors)
    and after.arrivals == before.arrivals
}

// The same moves, flipped from left to right along with their yard. The history needn't be a mirror
// image, since a knock still turns a ball to its right.
pub fn Plan.mirrored(self) -> Plan {
  claim is_mirror_image(@yard, result.yard)
  claim every square: Square {
    result.deflectors.get(square) == @deflectors.get(square.mirrored())?.mirrored()
  }

  claim result.throw?.day == @throw?.day and result.throw?.heading == @throw?.heading.mirrored()
  claim result.arrivals.size == @arrivals.size and every at, was in @arrivals {
    now = result.arrivals[at]
    now.day == was.day and now.hoop == was.hoop.mirrored() and now.heading == was.heading.mirrored()
  }

  var deflectors = Map<Square, Slant>()
  for square, slant in @deflectors {
    invariant every other: Square {
      deflectors.get(other)
        == if _rest.has(other.mirrored()) {
          none
        } else {
          @deflectors.get(other.mirrored())?.mirrored()
        }
    }

    deflectors[square.mirrored()] = slant.mirrored()
  }

  Plan {
    yard: @yard.mirrored(),
    deflectors,
    throw: @throw.map(throw => Throw { ..throw, heading: throw.heading.mirrored() }),
    arrivals: @arrivals.map(arrival => arrival.mirrored()),
  }
}

// Flipping twice gives back the picture and every move.
pub proof fn mirroring_twice(plan: Plan) {
  claim if plan.mirrored().mirrored() returns again {
    again.yard.deflector_limit == plan.yard.deflector_limit
      and again.throw == plan.throw
      and again.arrivals == plan.arrivals
      and every square: Square {
        again.yard.tile(square) == plan.yard.tile(square)
          and again.deflectors.get(square) == plan.deflectors.get(square)
      }
  }
}
