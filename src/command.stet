// Reads the lines that the player types.
import unicode
import ./calendar { Day, ThrowDay }
import ./grid { Heading, Slant, Square }
import ./plan { Plan, Throw, allows_only, changes_only_arrival, changes_only_square, follows_hoops }
import ./yard { Allowance, HoopLetter, Piece, Shift, has_only_put }

// An arrival as the player names it. The yard may have no such hoop.
pub data Declaration { day: Day, letter: Char, heading: Heading }

pub type Change =
  | throw(Throw)
  | place(Square, Slant)
  | remove(Square)
  | declare(Declaration)
  | retract(Declaration)
  | clear

// A change to the yard itself, which only the draft takes.
pub type Edit = put(Square, Piece) | allow(Allowance)

pub type Title = Text
  where 1 <= it.char_count() <= 40 and not it.has_controls() and it == unicode.trim(it)

// A title that the player types has to show. One in a file may be blank.
pub type VisibleTitle = Title
  where it.chars.any(char => not char.is_space() and not unicode.is_default_ignorable(char))

pub type Command =
  | change(Change)
  | alter(Edit)
  | play
  | look
  | hint
  | solution
  | yards
  | yard(Int)
  | next
  | build
  | draft
  | keep(VisibleTitle)
  | mirror(VisibleTitle)
  | rules
  | help
  | quit

pub table Mistake | message: Str {
  unknown         | "I don't know that one. Type help for the commands."
  bad_throw       | "Give a day and a direction, as in: throw 12 east"
  bad_place       | `Give a square and a slant, / or \, as in: place c4 /`
  bad_remove      | "Give a square, as in: remove c4"
  bad_declare     | "Give a day, a hoop and a direction, as in: declare 7 X east"
  bad_retract     | "Give a day, a hoop and a direction, as in: retract 7 X east"
  bad_yard        | "Give the yard's number, as in: yard 2"
  bad_throw_day   | "You can only throw on day 12, 13 or 14."
  bad_day         | "A day is a number from 1 to 28."
  bad_square      | "The squares run from a1 to g5."
  bad_slant       | `A deflector's slant is / or \.`
  bad_hoop        | "A hoop is named by its letter, such as X."
  bad_heading     | "The directions are north, east, south and west, or n, e, s and w."
  bad_put         | "Give a square and what to put there, as in: put c4 # or put d3 X -7"
  bad_piece       | `You can put . ~ # / \ T or C, or a hoop and its days, as in: put d3 X -7`
  bad_hoop_letter | "The hoops are W, X, Y and Z."
  bad_shift       | "A hoop sends 1 to 28 days either way, as in -7 for back or 2 for forward."
  bad_allow       | "Give a number of deflectors from 0 to 9, as in: allow 2"
  title_not_utf8  | "The title isn't UTF-8 text."
  bad_title       | "Give a title of 1 to 40 characters, with no control characters."
  blank_title     | "Give a title that can be seen."
}

pub fn parse(line: [u8]) -> Command {
  claim if succeeds and result is :keep(title) { is_title_after("keep", line, title) }
  claim if succeeds and result is :mirror(title) { is_title_after("mirror", line, title) }

  lower = line.utf8_lossy().lower_ascii()
  match lower.words().list() {
    ["throw", day, heading] =>
      :change(:throw(Throw { day: parse_throw_day(day), heading: parse_heading(heading) }))
    ["throw", ..] => fail Mistake.bad_throw
    ["place", square, slant] => :change(:place(parse_square(square), parse_slant(slant)))
    ["place", ..] => fail Mistake.bad_place
    ["remove", square] => :change(:remove(parse_square(square)))
    ["remove", ..] => fail Mistake.bad_remove
    ["declare", day, hoop, heading] => :change(:declare(parse_declaration(day, hoop, heading)))
    ["declare", ..] => fail Mistake.bad_declare
    ["retract", day, hoop, heading] => :change(:retract(parse_declaration(day, hoop, heading)))
    ["retract", ..] => fail Mistake.bad_retract
    ["yard", number] => :yard(number.to_int() else fail Mistake.bad_yard)
    ["yard", ..] => fail Mistake.bad_yard
    ["put", square, symbol] => :alter(:put(parse_square(square), parse_piece(symbol)))
    ["put", square, letter, days] =>
      :alter(:put(parse_square(square), :hoop(parse_hoop_letter(letter), parse_shift(days))))
    ["put", ..] => fail Mistake.bad_put
    ["allow", count] => :alter(:allow(parse_allowance(count)))
    ["allow", ..] => fail Mistake.bad_allow
    ["clear"] => :change(:clear)
    ["play"] => :play
    ["look"] => :look
    ["hint"] => :hint
    ["solution"] => :solution
    ["yards"] => :yards
    ["next"] => :next
    ["build"] => :build
    ["draft"] => :draft
    ["keep", ..] => :keep(parse_typed_title(line.trim()["keep".size..]))
    ["mirror", ..] => :mirror(parse_typed_title(line.trim()["mirror".size..]))
    ["rules"] => :rules
    ["help"] => :help
    ["quit"] => :quit
    else => fail Mistake.unknown
  }
}

// The title is exactly what was typed after the verb, trimmed.
spec fn is_title_after(verb: Str, line: [u8], title: Str) -> Bool {
  typed = line.trim()
  verb.size <= typed.size
    and typed[verb.size..].utf8() is some(rest)
    and title == unicode.trim(rest)
}

fn parse_throw_day(word: Str) -> ThrowDay {
  ThrowDay.of(word.to_int() else fail Mistake.bad_throw_day) else fail Mistake.bad_throw_day
}

fn parse_declaration(day: Str, hoop: Str, heading: Str) -> Declaration {
  Declaration { day: parse_day(day), letter: parse_letter(hoop), heading: parse_heading(heading) }
}

fn parse_day(word: Str) -> Day {
  Day.of(word.to_int() else fail Mistake.bad_day) else fail Mistake.bad_day
}

fn parse_letter(word: Str) -> Char {
  [letter] = word.upper_ascii().char_list() else fail Mistake.bad_hoop
  letter
}

fn parse_heading(word: Str) -> Heading {
  Heading.all.first_where(heading => word == heading.name or word == heading.name[..1])
    else fail Mistake.bad_heading
}

fn parse_square(word: Str) -> Square { Square.from_name(word) else fail Mistake.bad_square }

fn parse_slant(word: Str) -> Slant {
  Slant.all.first_where(slant => word == "{slant.symbol}") else fail Mistake.bad_slant
}

fn parse_piece(word: Str) -> Piece {
  [symbol] = word.upper_ascii().char_list() else fail Mistake.bad_piece
  Piece.from_symbol(symbol) else fail Mistake.bad_piece
}

pub fn parse_hoop_letter(word: Str) -> HoopLetter {
  HoopLetter.of(parse_letter(word)) else fail Mistake.bad_hoop_letter
}

pub fn parse_shift(word: Str) -> Shift {
  Shift.of(word.to_int() else fail Mistake.bad_shift) else fail Mistake.bad_shift
}

pub fn parse_allowance(word: Str) -> Allowance {
  Allowance.of(word.to_int() else fail Mistake.bad_allow) else fail Mistake.bad_allow
}

pub fn parse_title(rest_of_line: Str) -> Title {
  Title.of(Text(unicode.trim(rest_of_line))) else fail Mistake.bad_title
}

fn parse_typed_title(rest_of_line: [u8]) -> VisibleTitle {
  title = parse_title(rest_of_line.utf8() else fail Mistake.title_not_utf8)
  VisibleTitle.of(title) else fail Mistake.blank_title
}

// Whether the rules let the player make this change.
pub spec fn Change.is_allowed(self, plan: Plan) -> Bool {
  match self {
    :throw(_) | :clear => true
    :place(square, _) => plan.yard.tile(square) is :grass
      and (plan.deflectors.has(square) or plan.deflectors.size < plan.yard.deflector_limit)
    :remove(square) => plan.deflectors.has(square)
    :declare(named) => not plan.declares(named.day, named.letter, named.heading)
      and any hoop in plan.yard.hoops { hoop.letter == named.letter and hoop.shift < 0 }
    :retract(named) => plan.declares(named.day, named.letter, named.heading)
  }
}

// Whether `after` has this change, and differs from `before` in nothing else.
pub spec fn Change.leads(self, before: Plan, after: Plan) -> Bool {
  match self {
    :throw(throw) => after.throw == throw
      and identical(after.yard, before.yard)
      and identical(after.deflectors, before.deflectors)
      and after.arrivals == before.arrivals
    :place(square, slant) =>
      after.deflectors.get(square) == slant and changes_only_square(before, after, square)
    :remove(square) =>
      not after.deflectors.has(square) and changes_only_square(before, after, square)
    :declare(named) => after.declares(named.day, named.letter, named.heading)
      and changes_only_arrival(before, after, named.day, named.letter, named.heading)
    :retract(named) => not after.declares(named.day, named.letter, named.heading)
      and changes_only_arrival(before, after, named.day, named.letter, named.heading)
    :clear => identical(after.yard, before.yard)
      and after.deflectors.is_empty()
      and after.throw is none
      and after.arrivals.is_empty()
  }
}

pub fn Change.apply(self, edit plan: Plan) {
  claim succeeds == @is_allowed(old plan)
  claim if succeeds { @leads(old plan, plan) }

  // A move that's refused changes nothing.
  claim if fails { identical(plan, old plan) }

  match self {
    :throw(throw) => plan.aim(throw)
    :place(square, slant) => plan.place(square, slant)
    :remove(square) => plan.remove(square)
    :declare(named) => plan.declare(named.day, named.letter, named.heading)
    :retract(named) => plan.retract(named.day, named.letter, named.heading)
    :clear => plan = Plan(plan.yard)
  }
}

pub spec fn Edit.is_allowed(self, plan: Plan) -> Bool {
  match self {
    :put(square, _) =>
      plan.yard.tile(square) is not :thrower | :catcher and not plan.deflectors.has(square)
    :allow(count) => plan.deflectors.size <= count
  }
}

pub spec fn Edit.leads(self, before: Plan, after: Plan) -> Bool {
  match self {
    :put(square, piece) =>
      has_only_put(before.yard, after.yard, square, piece) and follows_hoops(before, after)
    :allow(count) => allows_only(before, after, count)
  }
}

pub fn Edit.apply(self, edit plan: Plan) {
  claim succeeds == @is_allowed(old plan)
  claim if succeeds { @leads(old plan, plan) }

  // An edit that's refused changes nothing.
  claim if fails { identical(plan, old plan) }

  match self {
    :put(square, piece) => plan.put(square, piece)
    :allow(count) => plan.allow(count)
  }
}
