// A puzzle is a yard with a solution that wins. A player's own are made here, from plans.
import ./calendar
import ./command { Title }
import ./history
import ./plan { Plan }
import ./referee
import ./yard { Yard }

pub data Puzzle {
  title: Text,
  story: Text,
  yard: Yard,
  hints: List<Text>,
  // The lines that a player would type, between `clear` and `play`.
  solution: List<Text>,
}

// The plan that typing the solution makes. Returns none if one of its lines is refused.
pub fn Puzzle.solved(self) -> Plan? {
  var plan = Plan(@yard)
  for line in @solution {
    :change(change) = (command.parse(line) catch _ { return none }) else return none
    change.apply(edit plan) catch _ { return none }
  }

  plan
}

pub fn Puzzle.is_won_by_solution(self) -> Bool {
  plan = @solved() else return false
  referee.judge(plan, history.play_out(plan)) is :won
}

// A sitting holds only these, so a yard whose solution loses can't be played.
pub type Winnable = Puzzle where it.is_won_by_solution()

// Makes a player's own yard, whose solution is the plan. Returns none if the plan doesn't win.
pub fn from_plan(title: Title, plan: Plan) -> Winnable? {
  claim (result is not none)
    == (plan.throw is not none and referee.judge(plan, history.play_out(plan)) is :won)
  claim if result is some(puzzle) { puzzle.title == title and identical(puzzle.yard, plan.yard) }

  throw = try plan.throw
  if referee.judge(plan, history.play_out(plan)) is not :won { return none }

  places = plan.deflectors.map((square, slant) => "place {square.name()} {slant.symbol}").sorted()
  declarations =
    plan.arrivals.sorted_by(arrival => arrival.order()).map(arrival => arrival.declare_line())
  Puzzle {
    title,
    story: "",
    yard: plan.yard,
    hints: ["Throw {throw.heading.name} on {calendar.name(throw.day)}."],
    solution: places + ["throw {throw.day} {throw.heading.name}"] + declarations,
  }
}

// Makes an own yard by flipping the puzzle's yard and its solution. Returns none if that solution
// then loses, as one that relies on a knock may.
pub fn mirror_image(title: Title, puzzle: Winnable) -> Winnable? {
  solved = puzzle.solved() else panic("a solution that wins has no line that's refused")
  from_plan(title, solved.mirrored())
}
