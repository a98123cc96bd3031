// A plain model of the draft, which works on the picture of one of the model's worlds. It shares
// no code with the game.
import random
import ./model { Ticket, World }
import ./narrator

pub data Sketch { world: World, allowance: Int }

// A line to type, and whether the game should accept it.
pub data Stroke { line: Text, is_accepted: Bool }

// The lines that lead to `first()`.
pub const opening = ["yard 1", "clear", "throw 12 east", "declare 7 X east", "build"]

pub fn first() -> Sketch {
  world = World {
    picture: [".......", ".......", ".T.X.C.", ".......", "......."].map(row => row.char_list()),
    placed: [],
    shifts: Map.of_pairs([('X', -7)]),
    throw: Ticket { day: 12, hoop: 'T', dx: 1, dy: 0 },
    declared: [Ticket { day: 7, hoop: 'X', dx: 1, dy: 0 }],
  }

  Sketch { world, allowance: 0 }
}

// `days` is 0 for anything but a hoop.
fn Sketch.put(edit self, x: Int, y: Int, symbol: Char, days: Int) -> Bool {
  edit world = @world
  replaced = world.picture[y][x]
  if replaced is 'T' | 'C' or world.placed.has((x, y)) { return false }

  if replaced != symbol {
    _ = world.shifts.swap_remove(replaced)
    world.declared.retain(ticket => ticket.hoop != replaced)
  }

  if days != 0 { world.shifts[symbol] = days }
  if days > 0 { world.declared.retain(ticket => ticket.hoop != symbol) }
  for edit row in world.picture {
    if symbol is 'A'..='Z' and row.find(symbol) is some(at) { row[at] = '.' }
  }

  world.picture[y][x] = symbol
  true
}

fn Sketch.place(edit self, x: Int, y: Int, symbol: Char) -> Bool {
  is_free = @world.picture[y][x] == '.' and @world.placed.size < @allowance
  if not is_free and not @world.placed.has((x, y)) { return false }
  @world.placed.push_unique((x, y))
  @world.picture[y][x] = symbol
  true
}

// Makes a random edit, or a change to the plan for an edit to run into.
pub fn Sketch.scribble(edit self, edit rng: random.Rng) -> Stroke {
  (x, y) = (rng.below(7), rng.below(5))
  square = narrator.square_name(x, y)
  hoop = ['W', 'X', 'Y', 'Z'][rng.below(4)]
  match rng.below(8) {
    0 | 1 => {
      symbol = `.~#/\TC`.char_list()[rng.below(7)]
      Stroke { line: "put {square} {symbol}", is_accepted: @put(x, y, symbol, 0) }
    }
    2 | 3 => {
      days = (1 + rng.below(28)) * [-1, -1, 1][rng.below(3)]
      Stroke { line: "put {square} {hoop} {days}", is_accepted: @put(x, y, hoop, days) }
    }
    4 => {
      count = rng.below(10)
      is_accepted = count >= @world.placed.size
      if is_accepted { @allowance = count }
      Stroke { line: "allow {count}", is_accepted }
    }
    5 => {
      symbol = ['/', '\\'][rng.below(2)]
      Stroke { line: "place {square} {symbol}", is_accepted: @place(x, y, symbol) }
    }
    else => {
      (dx, dy) = model.steps[rng.below(4)]
      ticket = Ticket { day: 1 + rng.below(28), hoop, dx, dy }
      is_accepted =
        @world.shifts.get(hoop) is some(days) and days < 0 and not @world.declared.has(ticket)
      if is_accepted { @world.declared.push(ticket) }
      Stroke { line: narrator.declaration(ticket), is_accepted }
    }
  }
}

// Parts of what `look` should show: each row, each hoop's days, and the deflectors in hand.
pub fn Sketch.sights(self) -> List<Text> {
  var sights = List<Text>()
  for y, row in @world.picture {
    sights.push("{y + 1}  {row.map(each => "{each}").join(" ")}")
  }

  for hoop, days in @world.shifts {
    way = if days < 0 { "back" } else { "forward" }
    sights.push("{hoop}  a hoop, {days.abs().with_noun("day", "days")} {way}")
  }

  if @allowance > 0 { sights.push(" {@allowance - @world.placed.size} in hand") }
  sights
}
