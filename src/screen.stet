// Lays out the longer replies. None has a newline at its end.
import unicode/wrapping
import ./calendar
import ./drawing
import ./history { History }
import ./plan { Plan }
import ./puzzles { Puzzle }
import ./referee { Verdict }
import ./report

const screen_width = 78.0

pub fn yard(number: Int, yard_count: Int, puzzle: Puzzle, plan: Plan) -> Text {
  heading = "Yard {number} of {yard_count}: {puzzle.title}"
  story = if puzzle.story.is_empty() { "" } else { "{wrap(puzzle.story)}\n" }
  "{heading}\n{story}\n{overview(plan)}"
}

pub fn draft(plan: Plan) -> Text { "Draft\n\n{overview(plan)}" }

// The yard, and the plan in words.
pub fn overview(plan: Plan) -> Text { "{drawing.map(plan).join("\n")}\n\n{summary(plan)}" }

pub fn summary(plan: Plan) -> Text {
  throw = plan.throw.map(chosen => "{calendar.name(chosen.day)}, {chosen.heading.name}")
  var lines: List<Text> = ["Throw:      {throw else "not chosen"}"]

  if plan.yard.deflector_limit > 0 {
    placed = plan.deflectors.map((square, slant) => "{square.name()} {slant.symbol}").sorted()
    in_hand = "{plan.yard.deflector_limit - plan.deflectors.size} in hand"
    lines.push("Deflectors: {(placed + [in_hand]).join(", ")}")
  }

  arrivals = plan.arrivals.sorted_by(arrival => arrival.order()).map(report.describe_arrival)
  declared = if arrivals.is_empty() { "nothing" } else { arrivals.join("\n            ") }
  lines.push("Declared:   {declared}")
  lines.join("\n")
}

// The pictures, the diary, the list of arrivals and the verdict.
pub fn playback(plan: Plan, history: History, verdict: Verdict) -> Text {
  var lines = drawing.film(plan, history) + [drawing.film_key, ""]
  lines.append(report.diary(plan, history))

  ledger = report.ledger(plan, history)
  if not ledger.is_empty() { lines.append(["", "Arrivals from the future:"] + ledger) }

  lines.push("")
  lines.append(report.conclusion(history, verdict).map(paragraph => wrap(paragraph)))
  lines.join("\n")
}

pub fn hint(number: Int, puzzle: Puzzle) -> Text {
  wrap("Hint {number} of {puzzle.hints.size}: {puzzle.hints[number - 1]}")
}

// The lines to type, whatever the player's plan is now.
pub fn solution(puzzle: Puzzle) -> Text {
  lines: List<Text> = ["clear"] + puzzle.solution + ["play"]
  lines.map(line => "  {line}").join("\n")
}

// A yard's line in the list of yards.
pub fn listing(number: Int, title: Str, is_here: Bool, is_won: Bool) -> Text {
  marker = if is_here { ">" } else { " " }
  status = if is_won { " (won)" } else { "" }
  "{marker}{"{number}".pad_start(3)}  {title}{status}"
}

fn wrap(paragraph: Str) -> Text {
  wrapping.at_spaces(paragraph, screen_width, word => F64(word.char_count())).join("\n")
}
