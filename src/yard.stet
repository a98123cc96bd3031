// What stands in a yard before the player touches it.
import ./grid { Slant, Square }

// How many days a hoop sends a ball: back if it's negative, and forward if it's positive.
pub type Shift = Int where -28 <= it <= 28 and it != 0

pub data Hoop { letter: Char, square: Square, shift: Shift }

pub fn Hoop.sends_back(self) -> Bool { @shift < 0 }

pub fn Hoop.mirrored(self) -> Hoop { Hoop { ..self, square: @square.mirrored() } }

pub type Tile = grass | water | post | deflector(Slant) | hoop(Hoop) | thrower | catcher

pub fn Tile.symbol(self) -> Char {
  match self {
    :grass => '.'
    :water => '~'
    :post => '#'
    :deflector(slant) => slant.symbol
    :hoop(hoop) => hoop.letter
    :thrower => 'T'
    :catcher => 'C'
  }
}

fn Tile.mirrored(self) -> Tile {
  match self {
    :deflector(slant) => :deflector(slant.mirrored())
    :hoop(hoop) => :hoop(hoop.mirrored())
    :grass | :water | :post | :thrower | :catcher => self
  }
}

// The limits on a yard that a player builds.
pub type HoopLetter = Char where it is 'W'..='Z'
pub type Allowance = Int where 0 <= it <= 9

// A tile that hasn't been given a square yet.
pub type Piece =
  | grass
  | water
  | post
  | deflector(Slant)
  | hoop(HoopLetter, Shift)
  | thrower
  | catcher

// A hoop takes more than its symbol to describe, so this doesn't know them.
pub table Piece.from_symbol(symbol: Char) -> Piece? {
  '.'  => :grass
  '~'  => :water
  '#'  => :post
  '/'  => :deflector(:rising)
  '\\' => :deflector(:falling)
  'T'  => :thrower
  'C'  => :catcher
  else => none
}

pub fn Piece.on(self, square: Square) -> Tile {
  match self {
    :grass => :grass
    :water => :water
    :post => :post
    :deflector(slant) => :deflector(slant)
    :hoop(letter, shift) => :hoop(Hoop { letter, square, shift })
    :thrower => :thrower
    :catcher => :catcher
  }
}

// There's only one thrower, one catcher and one hoop of each letter, so putting one moves it.
fn Piece.moves_from(self, tile: Tile) -> Bool {
  match (self, tile) {
    (:thrower, :thrower) | (:catcher, :catcher) => true
    (:hoop(letter, _), :hoop(hoop)) => letter == hoop.letter
    else => false
  }
}

pub type Yard {
  // Any square that isn't listed is grass.
  features: Map<Square, Tile>,
  pub readonly thrower: Square,
  pub readonly hoops: List<Hoop>,
  pub readonly deflector_limit: Size,
}
  // Balls appear where the thrower and the hoops stand, and a letter names just one hoop.
  where features.get(thrower) == :thrower,
    every hoop in hoops { features.get(hoop.square) == :hoop(hoop) },
    every square, tile in features {
      if tile is :hoop(hoop) { hoop.square == square and hoops.has(hoop) }
    },
    every a in hoops {
      every b in hoops { a == b or a.letter != b.letter }
    }

// Builds a yard from rows of symbols with spaces between them, and the shift of each hoop's letter.
// Pictures are part of the program, or have been checked by yard_file, so a mistake is a bug.
pub fn Yard.new(picture: [Str], shifts: [(Char, Shift)], deflector_limit: Size) -> Yard {
  require picture.size == grid.height

  var features = Map<Square, Tile>(), hoops = List<Hoop>()
  var thrower: Square? = none
  for row, line in picture {
    for column, symbol in line.replace(" ", "").char_list() {
      square = Square { column, row }
      tile = read_tile(symbol, square, shifts)
      if tile is :hoop(hoop) { hoops.push(hoop) }
      if tile is :thrower { thrower = square }
      if tile is not :grass { features[square] = tile }
    }
  }

  hoops.sort_by(hoop => hoop.letter)
  Yard { features, thrower: thrower else panic("a yard needs a thrower"), hoops, deflector_limit }
}

fn read_tile(symbol: Char, square: Square, shifts: [(Char, Shift)]) -> Tile {
  if Piece.from_symbol(symbol) is some(piece) { return piece.on(square) }

  (letter, shift) = shifts.first_where(pair => pair.0 == symbol) else panic("unknown symbol")
  :hoop(Hoop { letter, square, shift })
}

pub fn Yard.tile(self, square: Square) -> Tile { @features.get(square) else :grass }

pub fn Yard.put(edit self, square: Square, piece: Piece) {
  require @tile(square) is not :thrower
  claim has_only_put(old self, self, square, piece)

  var features = copy @features, hoops = copy @hoops
  features.retain((other, tile) => other != square and not piece.moves_from(tile))
  hoops.retain(hoop => hoop.square != square and not piece.moves_from(:hoop(hoop)))

  tile = piece.on(square)
  if tile is not :grass { features[square] = tile }
  if tile is :hoop(hoop) { hoops.push(hoop) }
  hoops.sort_by(hoop => hoop.letter)
  thrower = if piece is :thrower { square } else { @thrower }

  // allow(slow-guard): a yard has 35 squares, and this runs once for a typed line.
  self = Yard { ..self, features, thrower, hoops }
}

// The piece is on its square. If it's the thrower, the catcher or a hoop, there's grass where it
// stood before. The rest of the yard is as it was.
pub spec fn has_only_put(before: Yard, after: Yard, square: Square, piece: Piece) -> Bool {
  after.deflector_limit == before.deflector_limit and every other: Square {
    was = before.tile(other)
    has_left = (piece is :thrower and was is :thrower)
      or (piece is :catcher and was is :catcher)
      or (piece is :hoop(letter, _) and was is :hoop(hoop) and hoop.letter == letter)
    after.tile(other)
      == if other == square { piece.on(square) } else if has_left { :grass } else { was }
  }
}

pub fn Yard.allow(edit self, count: Allowance) { @deflector_limit = count }

pub fn Yard.mirrored(self) -> Yard {
  claim is_mirror_image(self, result)
  claim result.hoops == @hoops.map(hoop => hoop.mirrored())

  var features = Map<Square, Tile>()
  for square, tile in @features {
    invariant every other: Square {
      features.get(other)
        == if _rest.has(other.mirrored()) {
          none
        } else {
          @features.get(other.mirrored())?.mirrored()
        }
    }

    features[square.mirrored()] = tile.mirrored()
  }

  hoops = @hoops.map(hoop => hoop.mirrored())
  Yard { ..self, features, thrower: @thrower.mirrored(), hoops }
}

// Each piece is on the opposite square. A deflector has the other slant, and a hoop has the same
// letter and days.
pub spec fn is_mirror_image(yard: Yard, image: Yard) -> Bool {
  image.deflector_limit == yard.deflector_limit and every square: Square {
    now = image.tile(square)
    match yard.tile(square.mirrored()) {
      :deflector(slant) => now is :deflector(other) and other != slant
      :hoop(hoop) => now == :hoop(Hoop { letter: hoop.letter, square, shift: hoop.shift })
      else => now == yard.tile(square.mirrored())
    }
  }
}

test "a yard holds what its picture shows" (square: Square) {
  picture = ["Y......", `.T./\..`, "...~#..", "..X....", "......C"]
  yard = Yard(picture, [('X', -3), ('Y', 2)], 1)
  expect yard.tile(square).symbol() == picture[square.row].char_list()[square.column]
  expect yard.thrower.name() == "b2"
  expect yard.hoops.map(hoop => "{hoop.letter} {hoop.square.name()} {hoop.shift}")
    == ["X c4 -3", "Y a1 2"]
}

test "a yard's mirror image is flipped from left to right" {
  shifts: List<(Char, Shift)> = [('X', -3), ('Y', 2)]
  yard = Yard(["Y......", `.T./\\.`, "...~#..", "..X....", "......C"], shifts, 1)
  expect yard.mirrored() == Yard(["......Y", `.//\.T.`, "..#~...", "....X..", "C......"], shifts, 1)
}
