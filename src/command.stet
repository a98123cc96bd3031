// Reads the lines that the player types.
import unicode
import ./calendar { Day, ThrowDay }
import ./change { Change, Declaration }
import ./draft_edit { DraftEdit }
import ./grid { Heading, Slant, Square }
import ./plan { Throw }
import ./yard { Allowance, HoopLetter, Piece, Shift }

pub type Title = Text
  where 1 <= it.char_count() <= 40 and not it.has_controls() and it == unicode.trim(it)

// A title that the player types has to show. One in a file may be blank.
pub type VisibleTitle = Title
  where it.chars.any(char => not char.is_space() and not unicode.is_default_ignorable(char))

pub type Command =
  | change(Change)
  | draft_edit(DraftEdit)
  | play
  | look
  | hint
  | solution
  | yards
  | yard(Int)
  | next
  | build
  | draft
  | keep(VisibleTitle)
  | mirror(VisibleTitle)
  | rules
  | help
  | quit

pub table Mistake | message: Str {
  unknown         | "I don't know that one. Type help for the commands."
  bad_throw       | "Give a day and a direction, as in: throw 12 east"
  bad_place       | `Give a square and a slant, / or \, as in: place c4 /`
  bad_remove      | "Give a square, as in: remove c4"
  bad_declare     | "Give a day, a hoop and a direction, as in: declare 7 X east"
  bad_retract     | "Give a day, a hoop and a direction, as in: retract 7 X east"
  bad_yard        | "Give the yard's number, as in: yard 2"
  bad_throw_day   | "You can only throw on day 12, 13 or 14."
  bad_day         | "A day is a number from 1 to 28."
  bad_square      | "The squares run from a1 to g5."
  bad_slant       | `A deflector's slant is / or \.`
  bad_hoop        | "A hoop is named by its letter, such as X."
  bad_heading     | "The directions are north, east, south and west, or n, e, s and w."
  bad_put         | "Give a square and what to put there, as in: put c4 # or put d3 X -7"
  bad_piece       | `You can put . ~ # / \ T or C, or a hoop and its days, as in: put d3 X -7`
  bad_hoop_letter | "The hoops are W, X, Y and Z."
  bad_shift       | "A hoop sends 1 to 28 days either way, as in -7 for back or 2 for forward."
  bad_allow       | "Give a number of deflectors from 0 to 9, as in: allow 2"
  title_not_utf8  | "The title isn't UTF-8 text."
  bad_title       | "Give a title of 1 to 40 characters, with no control characters."
  blank_title     | "Give a title that can be seen."
}

pub fn parse(line: [u8]) -> Command {
  claim if succeeds and result is :keep(title) { is_title_after("keep", line, title) }
  claim if succeeds and result is :mirror(title) { is_title_after("mirror", line, title) }

  lower = line.utf8_lossy().lower_ascii()
  match lower.words().list() {
    ["throw", day, heading] =>
      :change(:throw(Throw { day: parse_throw_day(day), heading: parse_heading(heading) }))
    ["throw", ..] => fail Mistake.bad_throw
    ["place", square, slant] => :change(:place(parse_square(square), parse_slant(slant)))
    ["place", ..] => fail Mistake.bad_place
    ["remove", square] => :change(:remove(parse_square(square)))
    ["remove", ..] => fail Mistake.bad_remove
    ["declare", day, hoop, heading] => :change(:declare(parse_declaration(day, hoop, heading)))
    ["declare", ..] => fail Mistake.bad_declare
    ["retract", day, hoop, heading] => :change(:retract(parse_declaration(day, hoop, heading)))
    ["retract", ..] => fail Mistake.bad_retract
    ["yard", number] => :yard(number.to_int() else fail Mistake.bad_yard)
    ["yard", ..] => fail Mistake.bad_yard
    ["put", square, symbol] => :draft_edit(:put(parse_square(square), parse_piece(symbol)))
    ["put", square, letter, days] =>
      :draft_edit(:put(parse_square(square), :hoop(parse_hoop_letter(letter), parse_shift(days))))
    ["put", ..] => fail Mistake.bad_put
    ["allow", count] => :draft_edit(:allow(parse_allowance(count)))
    ["allow", ..] => fail Mistake.bad_allow
    ["clear"] => :change(:clear)
    ["play"] => :play
    ["look"] => :look
    ["hint"] => :hint
    ["solution"] => :solution
    ["yards"] => :yards
    ["next"] => :next
    ["build"] => :build
    ["draft"] => :draft
    // A title keeps its case and its spaces, so it's read from the line itself.
    ["keep", ..] if after_keyword("keep", line) is some(rest) => :keep(parse_visible_title(rest))
    ["mirror", ..] if after_keyword("mirror", line) is some(rest) =>
      :mirror(parse_visible_title(rest))
    ["rules"] => :rules
    ["help"] => :help
    ["quit"] => :quit
    else => fail Mistake.unknown
  }
}

// The title is exactly what was typed after the verb, trimmed.
spec fn is_title_after(verb: Str, line: [u8], title: Str) -> Bool {
  typed = line.trim()
  verb.size <= typed.size
    and typed[verb.size..].utf8() is some(rest)
    and title == unicode.trim(rest)
}

// The rest of the line, if its first word is the keyword, in either case.
pub fn after_keyword(keyword: Str, line: [u8]) -> [u8]? {
  from line

  typed = line.trim()
  if not typed.starts_with_no_case_ascii(keyword) { return none }

  // That compared byte for byte, so the keyword is as long in the line as it is here.
  rest = typed[keyword.size..]
  if rest.is_empty() or rest[0].is_space() { rest } else { none }
}

fn parse_throw_day(word: Str) -> ThrowDay {
  ThrowDay.of(word.to_int() else fail Mistake.bad_throw_day) else fail Mistake.bad_throw_day
}

fn parse_declaration(day: Str, hoop: Str, heading: Str) -> Declaration {
  Declaration { day: parse_day(day), letter: parse_letter(hoop), heading: parse_heading(heading) }
}

fn parse_day(word: Str) -> Day {
  Day.of(word.to_int() else fail Mistake.bad_day) else fail Mistake.bad_day
}

fn parse_letter(word: Str) -> Char {
  [letter] = word.upper_ascii().char_list() else fail Mistake.bad_hoop
  letter
}

fn parse_heading(word: Str) -> Heading {
  Heading.all.first_where(heading => word == heading.name or word == heading.name[..1])
    else fail Mistake.bad_heading
}

fn parse_square(word: Str) -> Square { Square.from_name(word) else fail Mistake.bad_square }

fn parse_slant(word: Str) -> Slant {
  Slant.all.first_where(slant => word == "{slant.symbol}") else fail Mistake.bad_slant
}

fn parse_piece(word: Str) -> Piece {
  [symbol] = word.upper_ascii().char_list() else fail Mistake.bad_piece
  Piece.from_symbol(symbol) else fail Mistake.bad_piece
}

pub fn parse_hoop_letter(word: Str) -> HoopLetter {
  HoopLetter.of(parse_letter(word)) else fail Mistake.bad_hoop_letter
}

pub fn parse_shift(word: Str) -> Shift {
  Shift.of(word.to_int() else fail Mistake.bad_shift) else fail Mistake.bad_shift
}

pub fn parse_allowance(word: Str) -> Allowance {
  Allowance.of(word.to_int() else fail Mistake.bad_allow) else fail Mistake.bad_allow
}

// Takes bytes, since two titles that aren't UTF-8 could become one if they were decoded first.
pub fn parse_title(rest_of_line: [u8]) -> Title {
  text = rest_of_line.utf8() else fail Mistake.title_not_utf8
  Title.of(Text(unicode.trim(text))) else fail Mistake.bad_title
}

fn parse_visible_title(rest_of_line: [u8]) -> VisibleTitle {
  VisibleTitle.of(parse_title(rest_of_line)) else fail Mistake.blank_title
}
