// The text form of own yards, which people can edit, join together and send.
import ./command { Mistake, Title }
import ./grid { Square }
import ./plan { Plan, Refusal }
import ./puzzles { Winnable }
import ./yard { HoopLetter, Piece, Shift, Yard }

// The first mistake in a file. It has the yard's title if that much could be read.
pub data Flaw { line_number: Int, title: Title?, message: Text }

table Problem    | message: Str {
  no_title       | "A yard begins with its title, as in: title Short hop"
  repeated_title | "An earlier yard has this title."
  cut_short      | "The file ends before this yard does."
  bad_row        | `A picture has five rows of seven of . ~ # / \ T C W X Y Z, with spaces between.`
  repeated_piece | "A picture has only one T, one C and one hoop of each letter."
  missing_piece  | "A picture needs a T and a C."
  no_hoop_line   | "Each hoop in the picture needs a line, as in: hoop X -7"
  spare_hoop     | "That hoop isn't in the picture, or already has its line."
  no_allow       | "The allow line belongs here, as in: allow 2"
  not_a_move     | "A solution has only place, throw and declare lines."
  repeated_move  | "A solution has one throw, and one deflector on a square."
  no_throw       | "This yard's solution has no throw."
  no_win         | "This yard's solution doesn't win."
}

// A blank line comes between yards, and the last line ends too, so that files can be joined.
pub fn write(own: [Winnable]) -> Text { own.map(puzzle => write_yard(puzzle)).join("\n") }

fn write_yard(puzzle: Winnable) -> Text {
  yard = puzzle.yard
  var lines: List<Text> = ["title {puzzle.title}"]
  for row in 0..grid.height {
    symbols = List.filled_by(grid.width, column => "{yard.tile(Square { column, row }).symbol()}")
    lines.push(symbols.join(" "))
  }

  for hoop in yard.hoops { lines.push("hoop {hoop.letter} {hoop.shift}") }

  lines.push("allow {yard.deflector_limit}")
  (lines + puzzle.solution).join("\n") + "\n"
}

// Fails with a Flaw unless the whole file is good.
pub fn read(contents: [u8]) -> List<Winnable> {
  claim if succeeds { titles_differ(result) }

  var reader = Reader(contents), own = Map<Text, Winnable>()
  while not reader.is_done() {
    invariant every title, puzzle in own { puzzle.title == title }

    var known_title: Title? = none
    {
      title = reader.title()
      known_title = title
      if own.has(title) { fail Problem.repeated_title }
      own[title] = reader.puzzle(title)
    } catch e {
      fail reader.flaw(known_title, match e {
        Problem(problem) => problem.message
        Mistake(mistake) => mistake.message
        Refusal(refusal) => refusal.message
      })
    }
  }

  own.values()
}

pub spec fn titles_differ(own: [Winnable]) -> Bool {
  every j in 0..own.size {
    every i in 0..j { own[i].title != own[j].title }
  }
}

data Line { number: Int, bytes: [u8] }

fn Line.text(self) -> Text { @bytes.utf8_lossy() }

fn Line.has_keyword(self, keyword: Str) -> Bool {
  command.after_keyword(keyword, @bytes) is not none
}

// Holds the lines that aren't blank. A mistake belongs to the last one that was taken.
type Reader { lines: List<Line>, taken: Size = 0 }

fn Reader.new(contents: [u8]) -> Reader {
  var lines = List<Line>()
  for index, bytes in contents.lines() {
    // Each of the files that were joined may have begun with a byte-order mark.
    line = Line { number: index + 1, bytes: bytes.strip_prefix("\u{feff}") else bytes }
    if not line.text().is_blank() { lines.push(line) }
  }

  Reader { lines }
}

fn Reader.is_done(self) -> Bool { @taken == @lines.size }

fn Reader.is_at(self, keyword: Str) -> Bool { @lines.get(@taken)?.has_keyword(keyword) else false }

fn Reader.next(edit self) -> Line {
  if @is_done() { fail Problem.cut_short }
  @taken += 1
  @lines[@taken - 1]
}

fn Reader.flaw(self, title: Title?, message: Str) -> Flaw {
  Flaw { line_number: @lines[@taken - 1].number, title, message }
}

fn Reader.title(edit self) -> Title {
  rest = command.after_keyword("title", @next().bytes) else fail Problem.no_title
  command.parse_title(rest)
}

// Reads all that follows a yard's title.
fn Reader.puzzle(edit self, title: Title) -> Winnable {
  rows = @picture()
  shifts = @shifts(rows.join("").char_list().filter_map(symbol => HoopLetter.of(symbol)))
  allow_line = @next().text().lower_ascii()
  ["allow", count] = allow_line.words().list() else fail Problem.no_allow

  var plan = Plan(Yard(rows.map(row => row[..]), shifts, command.parse_allowance(count)))
  while not @is_done() and not @is_at("title") { make_move(@next(), edit plan) }

  if plan.throw is none { fail Problem.no_throw }
  puzzles.from_plan(title, plan) else fail Problem.no_win
}

fn Reader.picture(edit self) -> List<Text> {
  var rows = List<Text>(), letters = Set<Char>()
  for _ in 0..grid.height {
    line = @next().text()
    words = line.words().list()
    if words.size != grid.width { fail Problem.bad_row }
    for word in words {
      [symbol] = word.char_list() else fail Problem.bad_row
      if Piece.from_symbol(symbol) is none and HoopLetter.of(symbol) is none {
        fail Problem.bad_row
      }

      if letters.has(symbol) { fail Problem.repeated_piece }
      if symbol is 'A'..='Z' { letters.add(symbol) }
    }

    rows.push(words.join(""))
  }

  if not letters.has('T') or not letters.has('C') { fail Problem.missing_piece }
  rows
}

// Reads the line of each hoop that the picture has.
fn Reader.shifts(edit self, letters: [HoopLetter]) -> List<(Char, Shift)> {
  var shifts = Map<Char, Shift>()
  while shifts.size < letters.size or @is_at("hoop") {
    line = @next().text().lower_ascii()
    ["hoop", name, days] = line.words().list() else fail Problem.no_hoop_line
    letter = command.parse_hoop_letter(name)
    if not letters.has(letter) or shifts.has(letter) { fail Problem.spare_hoop }
    shifts[letter] = command.parse_shift(days)
  }

  shifts.map((letter, shift) => (letter, shift))
}

fn make_move(line: Line, edit plan: Plan) {
  if not ["place", "throw", "declare"].any(keyword => line.has_keyword(keyword)) {
    fail Problem.not_a_move
  }

  :change(change) = command.parse(line.bytes) else panic("those three are changes")

  // A player may think again, but here the earlier line would silently be lost.
  if (change is :throw(_) and plan.throw is not none)
      or (change is :place(square, _) and plan.deflectors.has(square)) {
    fail Problem.repeated_move
  }

  change.apply(edit plan)
}
