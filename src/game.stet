// A sitting: the player's plan for each yard, and the reply to each command.
import unicode/wrapping
import ./calendar
import ./command { Change, Command }
import ./drawing
import ./history
import ./pages
import ./plan { Plan, Refusal }
import ./puzzles { Puzzle }
import ./referee
import ./report

const screen_width = 78.0

type Attempt { plan: Plan, hints_given: Size = 0, is_won: Bool = false }

pub type Game { attempts: List<Attempt>, current: Size = 0, pub readonly is_over: Bool = false }
  claim @current < @attempts.size

pub fn Game.new() -> Game {
  Game { attempts: puzzles.all.map(puzzle => Attempt { plan: Plan(puzzle.yard) }) }
}

pub fn Game.opening(self) -> Text { "{pages.welcome}\n\n{@look()}" }

// The reply has no newline at its end.
pub fn Game.respond(edit self, line: Str) -> Text {
  claim if command.parse(line) returns order {
    is_obeyed(order, old self, self)
  } else {
    identical(self, old self)
  }

  @obey(command.parse(line) catch mistake { return mistake.message })
}

// Only a change that's allowed alters a plan, and only a winning `play` marks a yard as won.
// Neither touches another yard.
spec fn is_obeyed(order: Command, before: Game, after: Game) -> Bool {
  after.attempts.size == before.attempts.size and every at, was in before.attempts {
    now = after.attempts[at]
    is_here = at == before.current
    now.is_won == (was.is_won or (is_here and order is :play and wins(was.plan)))
      and if is_here and order is :change(change) and change.is_allowed(was.plan) {
        change.leads(was.plan, now.plan)
      } else {
        identical(now.plan, was.plan)
      }
  }
}

fn wins(plan: Plan) -> Bool {
  plan.throw is not none and referee.judge(plan, history.play_out(plan)) is :won
}

fn Game.obey(edit self, order: Command) -> Text {
  claim is_obeyed(order, old self, self)

  match order {
    :change(change) => @change(change)
    :play => @play()
    :look => @look()
    :hint => @hint()
    :solution => @solution()
    :yards => @list_yards()
    :yard(number) => @go_to(number)
    :next => @go_to(@current + 2)
    :rules => pages.rules
    :help => pages.help
    :quit => {
      @is_over = true
      "See you last Tuesday."
    }
  }
}

fn Game.puzzle(self) -> read Puzzle { puzzles.all[@current] }

fn Game.change(edit self, change: Change) -> Text {
  edit plan = @attempts[@current].plan
  change.apply(edit plan) catch refusal { return describe_refusal(refusal) }

  if change is :throw(_) | :declare(_) | :retract(_) { summary(plan) } else { overview(plan) }
}

table describe_refusal(refusal: Refusal) -> Str {
  :not_grass          => "A deflector can only stand on empty grass."
  :no_deflector_left  => "You have no deflector to place."
  :no_deflector_there => "None of your deflectors is there."
  :no_such_hoop       => "This yard has no such hoop."
  :hoop_sends_forward => "That hoop sends balls forward, and they come out by themselves."
  :already_declared   => "You've already declared that arrival."
  :not_declared       => "You haven't declared that arrival."
}

fn Game.play(edit self) -> Text {
  plan = @attempts[@current].plan
  if plan.throw is none { return "Choose a throw first, as in: throw 12 east" }

  played = history.play_out(plan)
  verdict = referee.judge(plan, played)
  var lines = drawing.film(plan, played) + [drawing.film_key, ""]
  lines.append(report.diary(plan, played))

  ledger = report.ledger(plan, played)
  if not ledger.is_empty() { lines.append(["", "Arrivals from the future:"] + ledger) }

  lines.push("")
  lines.append(report.conclusion(played, verdict).map(paragraph => wrap(paragraph)))
  if verdict is :won {
    @attempts[@current].is_won = true
    lines.push(@way_onward())
  }

  lines.join("\n")
}

fn Game.way_onward(self) -> Text {
  if @attempts.all(attempt => attempt.is_won) {
    "That's every yard. The catcher says that you were never late at all."
  } else if @current + 1 < @attempts.size {
    "Type next for the next yard."
  } else {
    "Type yards to see which are left."
  }
}

fn Game.look(self) -> Text {
  puzzle = @puzzle()
  heading = "Yard {@current + 1} of {@attempts.size}: {puzzle.title}"
  "{heading}\n{wrap(puzzle.story)}\n\n{overview(@attempts[@current].plan)}"
}

// Gives the hints in order, and then the last one again.
fn Game.hint(edit self) -> Text {
  hints = puzzles.all[@current].hints
  edit given = @attempts[@current].hints_given
  if given < hints.size { given += 1 }
  wrap("Hint {given} of {hints.size}: {hints[given - 1]}")
}

// The lines to type, whatever the player's plan is now.
fn Game.solution(self) -> Text {
  lines: List<Text> = ["clear"] + @puzzle().solution + ["play"]
  lines.map(line => "  {line}").join("\n")
}

fn Game.list_yards(self) -> Text {
  var lines = List<Text>()
  for index, attempt in @attempts {
    marker = if index == @current { ">" } else { " " }
    status = if attempt.is_won { " (won)" } else { "" }
    lines.push("{marker}{"{index + 1}".pad_start(3)}  {puzzles.all[index].title}{status}")
  }

  lines.join("\n")
}

fn Game.go_to(edit self, number: Int) -> Text {
  if not (1 <= number <= @attempts.size) { return "The yards run from 1 to {@attempts.size}." }
  @current = number - 1
  @look()
}

fn overview(plan: Plan) -> Text { "{drawing.map(plan).join("\n")}\n\n{summary(plan)}" }

fn summary(plan: Plan) -> Text {
  throw = plan.throw.map(chosen => "{calendar.name(chosen.day)}, {chosen.heading.name}")
  var lines: List<Text> = ["Throw:      {throw else "not chosen"}"]

  if plan.yard.deflector_limit > 0 {
    placed = plan.deflectors.map((square, slant) => "{square.name()} {slant.symbol}").sorted()
    in_hand = "{plan.yard.deflector_limit - plan.deflectors.size} in hand"
    lines.push("Deflectors: {(placed + [in_hand]).join(", ")}")
  }

  arrivals = plan.arrivals.sorted_by(arrival => arrival.order()).map(report.describe_arrival)
  declared = if arrivals.is_empty() { "nothing" } else { arrivals.join("\n            ") }
  lines.push("Declared:   {declared}")
  lines.join("\n")
}

fn wrap(paragraph: Str) -> Text {
  wrapping.at_spaces(paragraph, screen_width, word => F64(word.char_count())).join("\n")
}
