// The changes that a player can make to a plan, and the rules for each.
import ./calendar { Day }
import ./grid { Heading, Slant, Square }
import ./plan { Plan, Throw, changes_only_arrival, changes_only_square }

// An arrival as the player names it. The yard may have no such hoop.
pub data Declaration { day: Day, letter: Char, heading: Heading }

pub type Change =
  | throw(Throw)
  | place(Square, Slant)
  | remove(Square)
  | declare(Declaration)
  | retract(Declaration)
  | clear

// Whether the rules let the player make this change.
pub spec fn Change.is_allowed(self, plan: Plan) -> Bool {
  match self {
    :throw(_) | :clear => true
    :place(square, _) => plan.yard.tile(square) is :grass
      and (plan.deflectors.has(square) or plan.deflectors.size < plan.yard.deflector_limit)
    :remove(square) => plan.deflectors.has(square)
    :declare(named) => not plan.declares(named.day, named.letter, named.heading)
      and any hoop in plan.yard.hoops { hoop.letter == named.letter and hoop.shift < 0 }
    :retract(named) => plan.declares(named.day, named.letter, named.heading)
  }
}

// Whether `after` has this change, and differs from `before` in nothing else.
pub spec fn Change.leads(self, before: Plan, after: Plan) -> Bool {
  match self {
    :throw(throw) => after.throw == throw
      and identical(after.yard, before.yard)
      and identical(after.deflectors, before.deflectors)
      and after.arrivals == before.arrivals
    :place(square, slant) =>
      after.deflectors.get(square) == slant and changes_only_square(before, after, square)
    :remove(square) =>
      not after.deflectors.has(square) and changes_only_square(before, after, square)
    :declare(named) => after.declares(named.day, named.letter, named.heading)
      and changes_only_arrival(before, after, named.day, named.letter, named.heading)
    :retract(named) => not after.declares(named.day, named.letter, named.heading)
      and changes_only_arrival(before, after, named.day, named.letter, named.heading)
    :clear => identical(after.yard, before.yard)
      and after.deflectors.is_empty()
      and after.throw is none
      and after.arrivals.is_empty()
  }
}

pub fn Change.apply(self, edit plan: Plan) {
  claim succeeds == @is_allowed(old plan)
  claim if succeeds { @leads(old plan, plan) }

  // A move that's refused changes nothing.
  claim if fails { identical(plan, old plan) }

  match self {
    :throw(throw) => plan.aim(throw)
    :place(square, slant) => plan.place(square, slant)
    :remove(square) => plan.remove(square)
    :declare(named) => plan.declare(named.day, named.letter, named.heading)
    :retract(named) => plan.retract(named.day, named.letter, named.heading)
    :clear => plan = Plan(plan.yard)
  }
}
