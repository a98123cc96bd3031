// The edits that a player can make to the draft's yard, and the rules for each.
import ./grid { Square }
import ./plan { Plan, allows_only, follows_hoops }
import ./yard { Allowance, Piece, has_only_put }

pub type DraftEdit = put(Square, Piece) | allow(Allowance)

pub spec fn DraftEdit.is_allowed(self, plan: Plan) -> Bool {
  match self {
    :put(square, _) =>
      plan.yard.tile(square) is not :thrower | :catcher and not plan.deflectors.has(square)
    :allow(count) => plan.deflectors.size <= count
  }
}

pub spec fn DraftEdit.leads(self, before: Plan, after: Plan) -> Bool {
  match self {
    :put(square, piece) =>
      has_only_put(before.yard, after.yard, square, piece) and follows_hoops(before, after)
    :allow(count) => allows_only(before, after, count)
  }
}

pub fn DraftEdit.apply(self, edit plan: Plan) {
  claim succeeds == @is_allowed(old plan)
  claim if succeeds { @leads(old plan, plan) }

  // An edit that's refused changes nothing.
  claim if fails { identical(plan, old plan) }

  match self {
    :put(square, piece) => plan.put(square, piece)
    :allow(count) => plan.allow(count)
  }
}
