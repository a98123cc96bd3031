import random
import ./narrator
import ./sketch
import ./ten_yards

pub const short_hop = """
  title Short hop
  . . . . . . .
  . . . . . . .
  . . . . . . .
  . . . . . . .
  T W C . . . #
  hoop W -5
  allow 0
  throw 12 east
  declare 8 W east

  """

pub const there_and_back = """
  title There and back
  . . . . . . .
  . . . . . C .
  T . Z . Y . .
  . . . . . . .
  . . . . . . .
  hoop Y 1
  hoop Z -12
  allow 2
  place f3 /
  throw 14 east
  declare 4 Z east

  """

// The second yard has lines 12 to 23.
pub const both: Text = "{short_hop}\n{there_and_back}"

fn with_line(number: Int, line: Str) -> Text {
  var lines = both.lines()
  lines[number - 1] = line
  lines.join("\n")
}

fn flaw_in(contents: [u8]) -> Flaw {
  _ = read(contents) catch flaw { return flaw }
  panic("the file was accepted")
}

test "the game writes the form that it reads" {
  expect read(both).map(puzzle => puzzle.title) == ["Short hop", "There and back"]
  expect write(read(both)) == both
  expect read(each("", " \n\n")).is_empty()
}

test "blank lines, spacing, case and the order of hoops and moves don't matter" {
  for text in [
    short_hop + there_and_back,
    Text(both.trim()),
    both.replace("\n", " \r\n\r\n\t"),
    both.replace("title", "\u{feff}TITLE "),
    both.replace(". ", ".\t ").replace("allow", "Allow").replace("hoop W", "HOOP w"),
    both.replace("hoop Y 1\nhoop Z -12", "hoop Z -12\nhoop Y +1"),
    both.replace("place f3 /\nthrow 14 east", "Throw 14 e\nplace F3 /"),
  ] {
    expect write(read(text)) == both
  }
}

test "each mistake is reported at its line" {
  mistakes: List<(Int, Text, Text)> = [
    (1, "titled Short hop", Problem.no_title.message),
    (12, "title", Mistake.bad_title.message),
    (12, "title {"x".repeat(41)}", Mistake.bad_title.message),
    (12, "title a\u{1b}b", Mistake.bad_title.message),
    (12, "title  Short hop", Problem.repeated_title.message),
    (4, ". . . . . . . .", Problem.bad_row.message),
    (4, ". . . . . .", Problem.bad_row.message),
    (4, ". . . . . . ..", Problem.bad_row.message),
    (4, ". . . . . . V", Problem.bad_row.message),
    (6, "hoop W -5", Problem.bad_row.message),
    (16, "T . . . . . .", Problem.repeated_piece.message),
    (16, "C . . . . . .", Problem.repeated_piece.message),
    (16, "Z . . . . . .", Problem.repeated_piece.message),
    (6, ". W C . . . #", Problem.missing_piece.message),
    (6, "T W . . . . #", Problem.missing_piece.message),
    (7, "allow 0", Problem.no_hoop_line.message),
    (7, "hoop X -5", Problem.spare_hoop.message),
    (8, "hoop W -5", Problem.spare_hoop.message),
    (7, "hoop T -5", Mistake.bad_hoop_letter.message),
    (7, "hoop W 0", Mistake.bad_shift.message),
    (7, "hoop W -29", Mistake.bad_shift.message),
    (8, "throw 12 east", Problem.no_allow.message),
    (8, "allow 10", Mistake.bad_allow.message),
    (9, "throw 11 east", Mistake.bad_throw_day.message),
    (9, "place a1 /", Refusal.no_deflector_left.message),
    (21, "place a3 /", Refusal.not_grass.message),
    (23, "declare 4 Y east", Refusal.hoop_sends_forward.message),
    (11, "declare 8 W east", Refusal.already_declared.message),
    (11, "retract 8 W east", Problem.not_a_move.message),
    (11, "play", Problem.not_a_move.message),
    (11, "throw 12 east", Problem.repeated_move.message),
    (22, "place f3 /", Problem.repeated_move.message),
    (10, "declare 9 W east", Problem.no_win.message),
  ]

  for (number, line, message) in mistakes {
    flaw = flaw_in(with_line(number, line))
    expect (flaw.line_number, flaw.message) == (number, message)
  }

  expect flaw_in(concat([short_hop, "title ", [0xff]]))
    == Flaw { line_number: 11, title: none, message: Mistake.title_not_utf8.message }
}

test "a yard whose solution loses is named" {
  expect flaw_in(with_line(22, each("throw 13 east", "throw 14 west", ""))).title
    == "There and back"
}

test "a file that's cut off in a yard is refused at its last line" {
  count = each(1..10)
  expect flaw_in(short_hop.lines()[..count].join("\n")).line_number == count
}

test "a damaged file is refused, or else it reads back as it's written" (
  damage: [(u8, u8)],
  is_letters: Bool,
) {
  var contents = copy both.bytes
  for (at, byte) in damage.first_items(3) {
    contents[Int(at) * contents.size / 256] = if is_letters {
      "TCWXZ.#0- \n"[byte % 11]
    } else {
      byte
    }
  }

  own = read(contents) catch _ { return }
  expect read(write(own)) == own
}

test "each of the game's ten reads back the same, under any title" (typed: Text) {
  title = command.parse_title(typed) catch _ { return }
  for puzzle in ten_yards.all {
    expect read(write([puzzles.Puzzle { ..puzzle, title }])).map(each => (each.title, each.yard))
      == [(title, puzzle.yard)]
  }
}

test "any yard that can be kept reads back the same" {
  var rng = random.new(3), kept = 0
  for _ in 0..300 {
    var plan = Plan(ten_yards.all[0].yard), model_draft = sketch.first()
    lines = narrator.commands(model_draft.world)
      + List.filled_by(30, _ => model_draft.scribble(edit rng).line)
    for line in lines {
      match command.parse(line) {
        :change(change) => change.apply(edit plan) catch _ {}
        :draft_edit(draft_edit) => draft_edit.apply(edit plan) catch _ {}
        else => panic("a sketch only changes the draft")
      }

      puzzle = puzzles.from_plan("Mine", plan) else continue
      expect read(write([puzzle])) == [puzzle]
      kept += 1
    }
  }

  expect kept >= 1000
}
