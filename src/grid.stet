// The squares of a yard, and the ways that a ball can turn on them.

pub const width = 7
pub const height = 5

pub type Column = Int where 0 <= it < width
pub type Row = Int where 0 <= it < height

// Column 0 is at the west edge, and row 0 is at the north edge.
pub data Square { column: Column, row: Row }

pub table Heading | arrow: Char | column_step: Int | row_step: Int {
  north           | '^'         | 0                | -1
  east            | '>'         | 1                | 0
  south           | 'v'         | 0                | 1
  west            | '<'         | -1               | 0
}

// The two ways that a deflector can stand.
pub table Slant | symbol: Char {
  rising        | '/'
  falling       | '\\'
}

pub table Heading.turned_right(self) -> Heading {
  :north => :east
  :east  => :south
  :south => :west
  :west  => :north
}

pub fn Heading.reversed(self) -> Heading { @turned_right().turned_right() }

pub table deflect(slant: Slant, heading: Heading) -> Heading {
  :rising  | :north => :east
  :rising  | :east  => :north
  :rising  | :south => :west
  :rising  | :west  => :south
  :falling | :north => :west
  :falling | :east  => :south
  :falling | :south => :east
  :falling | :west  => :north
}

// The tables above agree with geometry. Rows count southward, so a quarter turn clockwise takes the
// step (x, y) to (-y, x), and a mirror along a diagonal exchanges x and y.
pub proof fn turns_follow_geometry(heading: Heading) {
  (x, y) = (heading.column_step, heading.row_step)
  claim heading.turned_right().step() == (-y, x)
  claim heading.reversed().step() == (-x, -y)
  claim deflect(:rising, heading).step() == (-y, -x)
  claim deflect(:falling, heading).step() == (y, x)
}

spec fn Heading.step(self) -> (Int, Int) { (@column_step, @row_step) }

// Returns none at the edge of the yard.
pub fn Square.neighbor(self, heading: Heading) -> Square? {
  claim (result is none) == match heading {
    :north => @row == 0
    :east => @column == width - 1
    :south => @row == height - 1
    :west => @column == 0
  }

  claim if result is some(next) {
    match heading {
      :north => next.column == @column and next.row == @row - 1
      :east => next.column == @column + 1 and next.row == @row
      :south => next.column == @column and next.row == @row + 1
      :west => next.column == @column - 1 and next.row == @row
    }
  }

  Square {
    column: try Column.of(@column + heading.column_step),
    row: try Row.of(@row + heading.row_step),
  }
}

// A mirror image is flipped from left to right.
pub fn Square.mirrored(self) -> Square { Square { ..self, column: width - 1 - @column } }

pub table Heading.mirrored(self) -> Heading {
  :north => :north
  :east  => :west
  :south => :south
  :west  => :east
}

pub table Slant.mirrored(self) -> Slant {
  :rising  => :falling
  :falling => :rising
}

// Flipping exchanges the two sides and the two slants, and leaves north and south alone.
pub proof fn flips_follow_geometry(square: Square, heading: Heading, slant: Slant) {
  claim square.mirrored().column + square.column == 6 and square.mirrored().row == square.row
  claim heading.mirrored().step() == (-heading.column_step, heading.row_step)
  claim slant.mirrored() != slant
}

pub fn column_letter(column: Column) -> Char { Char(u8('a') + u8(column)) }

// The north-west corner is "a1".
pub fn Square.name(self) -> Text { "{column_letter(@column)}{@row + 1}" }

pub fn Square.from_name(name: Str) -> Square? {
  [letter, digit] = name.bytes else return none
  Square { column: try Column.of(Int(letter) - Int('a')), row: try Row.of(Int(digit) - Int('1')) }
}

test "a square's name reads back" (square: Square) {
  expect Square.from_name(square.name()) == square
}

test "a name outside the yard is no square" {
  expect Square.from_name(each("", "a", "a0", "a6", "h1", "a11", "é")) is none
}

test "a step back undoes a step" (square: Square, heading: Heading) {
  if square.neighbor(heading) is some(next) { expect next.neighbor(heading.reversed()) == square }
}

test "steps and deflections have mirror images" (square: Square, heading: Heading, slant: Slant) {
  expect square.mirrored().neighbor(heading.mirrored()) == square.neighbor(heading)?.mirrored()
  expect deflect(slant.mirrored(), heading.mirrored()) == deflect(slant, heading).mirrored()
}

expect Square { column: 0, row: 0 }.neighbor(:north) is none
expect Square { column: 2, row: 2 }.neighbor(:south)?.name() == "c4"
