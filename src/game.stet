// A sitting: the player's plan for each yard, and the reply to each command.
part game/keeping, game/specs

import io
import ./change { Change }
import ./command { Command, VisibleTitle }
import ./draft_edit { DraftEdit }
import ./history
import ./pages
import ./plan { Plan }
import ./puzzles { Winnable }
import ./referee
import ./screen
import ./shelf
import ./ten_yards
import ./yard { Yard }
import ./yard_file

// A sitting's yards are the game's ten, and then the player's own, from this position on.
const first_own = ten_yards.all.size

type Attempt { puzzle: Winnable, plan: Plan, hints_given: Size = 0, is_won: Bool = false }

fn Attempt.new(puzzle: Winnable) -> Attempt { Attempt { puzzle, plan: Plan(puzzle.yard) } }

// Where the player is. Yards are counted from 0 here.
type Place = yard(Size) | draft

pub type Game {
  attempts: List<Attempt>,
  // Where own yards are saved. With none, they last for the sitting.
  file: Path? = none,
  draft: Plan? = none,
  place: Place = :yard(0),
  pub readonly is_over: Bool = false,
}
  claim if @place is :yard(at) { at < @attempts.size } else { @draft is not none }

  // No two own yards have the same title.
  claim every j in first_own..@attempts.size {
    every i in first_own..j { @attempts[i].puzzle.title != @attempts[j].puzzle.title }
  }

  // The plan is for the very yard that the solution wins.
  claim every attempt in @attempts { identical(attempt.plan.yard, attempt.puzzle.yard) }

pub fn Game.new() -> Game {
  Game { attempts: ten_yards.all.map(puzzle => Attempt(puzzle)) }
}

pub fn Game.load(file: Path) -> Game {
  Game { attempts: Game().attempts + shelf.load(file).map(puzzle => Attempt(puzzle)), file }
}

pub fn Game.opening(self) -> Text { "{pages.welcome}\n\n{@look()}" }

// The reply has no newline at its end.
pub fn Game.respond(edit self, line: [u8]) -> Text {
  claim if command.parse(line) returns order {
    is_obeyed(order, old self, self)
  } else {
    identical(self, old self)
  }

  @obey(command.parse(line) catch mistake { return mistake.message })
}

fn Game.obey(edit self, order: Command) -> Text {
  claim is_obeyed(order, old self, self)

  match (order, @place) {
    (:change(change), _) => @change(change)
    (:draft_edit(draft_edit), :draft) => @edit_draft(draft_edit)
    (:keep(title), :draft) | (:mirror(title), :yard(_)) => @keep(title)
    (:draft_edit(_) | :keep(_), :yard(_)) => "That only works in the draft. Type build or draft."
    (:play, _) => @play()
    (:look, _) => @look()
    (:hint, :yard(at)) => @hint(at)
    (:solution, :yard(at)) => screen.solution(@attempts[at].puzzle)
    (:next, :yard(at)) => @go_to(at + 2)
    (:hint | :solution | :next | :mirror(_), :draft) => "That doesn't work in the draft."
    (:yards, _) => @list_yards()
    (:yard(number), _) => @go_to(number)
    (:build, _) => @build()
    (:draft, _) => @go_to_draft()
    (:rules, _) => pages.rules
    (:help, _) => pages.help
    (:quit, _) => {
      @is_over = true
      "See you last Tuesday."
    }
  }
}

// The plan for the yard or the draft that the player is in.
fn Game.plan(self) -> edit Plan {
  match @place {
    :yard(at) => @attempts[at].plan
    :draft => @draft else panic("the player is in the draft, so there is one")
  }
}

fn Game.change(edit self, change: Change) -> Text {
  claim is_obeyed(:change(change), old self, self)

  edit plan = @plan()
  change.apply(edit plan) catch refusal { return refusal.message }

  if change is :throw(_) | :declare(_) | :retract(_) {
    screen.summary(plan)
  } else {
    screen.overview(plan)
  }
}

fn Game.edit_draft(edit self, draft_edit: DraftEdit) -> Text {
  proved require @place is :draft
  claim is_obeyed(:draft_edit(draft_edit), old self, self)

  edit plan = @plan()
  draft_edit.apply(edit plan) catch refusal { return refusal.message }

  screen.overview(plan)
}

fn Game.play(edit self) -> Text {
  claim is_obeyed(:play, old self, self)

  plan = @plan()
  if plan.throw is none { return "Choose a throw first, as in: throw 12 east" }

  played = history.play_out(plan)
  verdict = referee.judge(plan, played)
  playback = screen.playback(plan, played, verdict)
  if verdict is not :won { return playback }

  if @place is :yard(at) { @attempts[at].is_won = true }
  "{playback}\n{@way_onward()}"
}

fn Game.way_onward(self) -> Text {
  :yard(at) = @place else return "To keep this yard, type keep and a title."
  if @attempts.all(attempt => attempt.is_won) {
    "That's every yard. The catcher says that you were never late at all."
  } else if at + 1 < @attempts.size {
    "Type next for the next yard."
  } else {
    "Type yards to see which are left."
  }
}

fn Game.look(self) -> Text {
  match @place {
    :yard(at) => screen.yard(at + 1, @attempts.size, @attempts[at].puzzle, @plan())
    :draft => screen.draft(@plan())
  }
}

// Gives the hints in order, and then the last one again.
fn Game.hint(edit self, at: Size) -> Text {
  edit attempt = @attempts[at]
  if attempt.hints_given < attempt.puzzle.hints.size { attempt.hints_given += 1 }
  screen.hint(attempt.hints_given, attempt.puzzle)
}

fn Game.list_yards(self) -> Text {
  var lines = List<Text>()
  for at, attempt in @attempts {
    lines.push(screen.listing(at + 1, attempt.puzzle.title, @place == :yard(at), attempt.is_won))
  }

  lines.join("\n")
}

fn Game.go_to(edit self, number: Int) -> Text {
  if not (1 <= number <= @attempts.size) { return "The yards run from 1 to {@attempts.size}." }
  @place = :yard(number - 1)
  @look()
}

fn Game.build(edit self) -> Text {
  @draft = @plan()
  @go_to_draft()
}

fn Game.go_to_draft(edit self) -> Text {
  if @draft is none { return "There's no draft yet. Type build to start one." }
  @place = :draft
  @look()
}
