// Draws a yard, and a history as a strip of small pictures, one for each day.
import ./calendar
import ./grid { Square }
import ./history { DayRecord, History }
import ./motion { Move }
import ./plan { Plan }
import ./yard { Hoop }

const picture_width = 2 * grid.width - 1
const pictures_per_strip = 5

// The yard with its column letters and row numbers, and a key beside it.
pub fn map(plan: Plan) -> List<Text> {
  letters = List.filled_by(grid.width, column => "{grid.column_letter(column)}").join(" ")
  var rows: List<Text> = ["     {letters}"]
  for row, line in picture(plan, []) { rows.push("  {row + 1}  {line}") }
  side_by_side([rows, key(plan)], picture_width + 10)
}

fn key(plan: Plan) -> List<Text> {
  var lines: List<Text> = [
    "T  you, who can throw on Fri 12, Sat 13 or Sun 14",
    "C  the catcher, who is only here on {calendar.name(calendar.last_tuesday)}",
  ]

  for hoop in plan.yard.hoops { lines.push("{hoop.letter}  a hoop, {describe_shift(hoop)}") }

  symbols = picture(plan, []).join("")
  if symbols.has('/') or symbols.has('\\') { lines.push(`/\ deflectors`) }
  if symbols.has('#') { lines.push("#  a post") }
  if symbols.has('~') { lines.push("~  water") }
  lines
}

fn describe_shift(hoop: Hoop) -> Text {
  days = hoop.shift.abs().with_noun("day", "days")
  if hoop.sends_back() { "{days} back" } else { "{days} forward" }
}

// Each strip is followed by a blank line.
pub fn film(plan: Plan, history: History) -> List<Text> {
  var lines = List<Text>()
  for days in history.days.chunks(pictures_per_strip) {
    lines.append(side_by_side(days.map(record => frame(plan, record)), picture_width + 3))
    lines.push("")
  }

  lines
}

pub const film_key = "^ > v < a ball   * a knock   2 two balls   o going in   @ the catch"

fn frame(plan: Plan, record: DayRecord) -> List<Text> {
  var lines: List<Text> = [calendar.name(record.day)]
  lines.append(picture(plan, record.moves))
  lines
}

fn picture(plan: Plan, moves: [Move]) -> List<Text> {
  List.filled_by(grid.height, row => {
    List.filled_by(grid.width, column => symbol(plan, moves, Square { column, row })).join(" ")
  })
}

fn symbol(plan: Plan, moves: [Move], square: Square) -> Text {
  here = moves.filter(move => move.ball.square == square and move.fate is not :leaves_yard)
  if here.any(move => move.fate is :caught) { return "@" }
  if here.any(move => move.is_knocked) { return "*" }

  match here {
    [] => "{plan.tile(square).symbol()}"
    [move] => if move.stays_in_play() { "{move.ball.heading.arrow}" } else { "o" }
    // At most four balls reach a square and four come out of it, so this is one digit.
    else => "{here.size}"
  }
}

fn side_by_side(blocks: [List<Text>], width: Size) -> List<Text> {
  height = blocks.map(block => block.size).max() else 0
  List.filled_by(height, row => {
    cells = blocks.map(block => (block.get(row) else "").pad_end(width))
    Text(cells.join("").trim_end())
  })
}
