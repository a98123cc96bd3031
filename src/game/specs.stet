// What each command may do to a sitting. The claims are written in these terms, and the game never
// runs them.
part of game

spec fn is_obeyed(order: Command, before: Game, after: Game) -> Bool {
  draft_obeys(order, before, after) and match (order, before.place) {
    (:keep(title), :draft) | (:mirror(title), :yard(_)) if wins(before.plan_to_keep()) =>
      is_kept_if_saved(title, before.plan_to_keep().yard, before, after)
    else => yards_obey(order, before, after)
  }
}

// `keep` takes the draft's plan. `mirror` takes the yard's solution in its mirror image, and the
// player's plan has no part in that.
spec fn Game.plan_to_keep(self) -> Plan {
  :yard(at) = @place else return @plan()
  puzzle = @attempts[at].puzzle
  (puzzle.solved() else Plan(puzzle.yard)).mirrored()
}

// The claims tell success by the reply, since that's all that the player has to go by. A flag
// beside it could be right while its words were wrong.
spec fn confirms(reply: Str) -> Bool { reply.starts_with("Kept") }

// Only a file can make it fail.
spec fn is_kept_if_saved(title: Str, yard: Yard, before: Game, after: Game) -> Bool {
  is_kept(title, yard, before, after) or (before.file is not none and identical(after, before))
}

// Only a change that's allowed alters a plan, and only a winning `play` marks a yard as won.
// Neither touches another yard.
spec fn yards_obey(order: Command, before: Game, after: Game) -> Bool {
  after.attempts.size == before.attempts.size and every at, was in before.attempts {
    now = after.attempts[at]
    is_here = before.place is :yard(current) and current == at
    now.is_won == (was.is_won or (is_here and order is :play and wins(was.plan)))
      and identical(now.puzzle, was.puzzle)
      and if is_here and order is :change(change) and change.is_allowed(was.plan) {
        change.leads(was.plan, now.plan)
      } else {
        identical(now.plan, was.plan)
      }
  }
}

// `build` copies the plan at hand into the draft. After that, only what's allowed there alters it.
spec fn draft_obeys(order: Command, before: Game, after: Game) -> Bool {
  was = before.plan()
  match (order, before.place) {
    (:build, _) => after.place is :draft and identical(after.plan(), was)
    (:change(change), :draft) if change.is_allowed(was) =>
      after.place is :draft and change.leads(was, after.plan())
    (:draft_edit(draft_edit), :draft) if draft_edit.is_allowed(was) =>
      after.place is :draft and draft_edit.leads(was, after.plan())
    else => identical(after.draft, before.draft)
  }
}

// The yard takes the place of the own yard with this title, or else comes last. It's unwon, and its
// plan is empty. Every other yard is as it was, and so are the draft and the player's place.
spec fn is_kept(title: Str, yard: Yard, before: Game, after: Game) -> Bool {
  is_new = every at in first_own..before.attempts.size { before.attempts[at].puzzle.title != title }

  after.place == before.place
    and identical(after.draft, before.draft)
    and after.attempts.size == before.attempts.size + Int(is_new)
    and every at, now in after.attempts {
      if at >= before.attempts.size
          or (at >= first_own and before.attempts[at].puzzle.title == title) {
        now.puzzle.title == title
          and identical(now.puzzle.yard, yard)
          and identical(now.plan, Plan(yard))
          and not now.is_won
      } else {
        identical(now, before.attempts[at])
      }
    }
}

fn wins(plan: Plan) -> Bool {
  plan.throw is not none and referee.judge(plan, history.play_out(plan)) is :won
}

spec fn Game.owns(self, puzzle: Winnable) -> Bool {
  any at in first_own..@attempts.size { @attempts[at].puzzle == puzzle }
}
