test "every throw can be typed" (throw: Throw) {
  expect parse("throw {throw.day} {throw.heading.name}") == :change(:throw(throw))
}

test "every deflector can be typed" (square: Square, slant: Slant) {
  expect parse("place {square.name()} {slant.symbol}") == :change(:place(square, slant))
  expect parse("remove {square.name()}") == :change(:remove(square))
}

test "every arrival can be typed" (day: Day, heading: Heading) {
  declaration = Declaration { day, letter: 'Y', heading }
  expect parse("declare {day} Y {heading.name}") == :change(:declare(declaration))
  expect parse("retract {day} y {heading.name[..1]}") == :change(:retract(declaration))
}

test "every edit can be typed" (square: Square, piece: Piece, count: Allowance) {
  days = if piece is :hoop(_, shift) { " {shift}" } else { "" }
  line = "put {square.name()} {piece.on(square).symbol()}{days}"
  expect parse(each(line, line.lower_ascii())) == :draft_edit(:put(square, piece))
  expect parse("allow {count}") == :draft_edit(:allow(count))
}

test "case and spacing don't matter" { expect parse(" THROW\t12  E ") == parse("throw 12 east") }

test "each mistake is named" {
  expect parse(each("", "jump", "play now")) fails :unknown
  expect parse(each("throw", "throw east", "throw 12 east hard")) fails :bad_throw
  expect parse("throw {each("11", "15", "fri")} east") fails :bad_throw_day
  expect parse("throw 12 {each("up", "ea", "é")}") fails :bad_heading
  expect parse("place c4") fails :bad_place
  expect parse("place h1 /") fails :bad_square
  expect parse("place c4 //") fails :bad_slant
  expect parse("remove") fails :bad_remove
  expect parse("declare 7 X") fails :bad_declare
  expect parse("retract") fails :bad_retract
  expect parse("declare {each("0", "29", "-1", "99999999999999999999")} X e") fails :bad_day
  expect parse("declare 7 XY e") fails :bad_hoop
  expect parse(each("yard", "yard one")) fails :bad_yard
}

test "each mistake in an edit is named" {
  for line in ["put", "put c4", "put c4 X -7 days"] { expect parse(line) fails :bad_put }
  expect parse("put h1 #") fails :bad_square
  for word in ["X", "@", "##", "é"] { expect parse("put c4 {word}") fails :bad_piece }
  for word in ["V", "T", "#", "["] { expect parse("put c4 {word} 2") fails :bad_hoop_letter }
  for word in ["0", "29", "-29", "back"] { expect parse("put c4 X {word}") fails :bad_shift }
  for rest in ["", "-1", "10", "two", "1 2"] { expect parse("allow {rest}") fails :bad_allow }
}

test "a title is the rest of the line, trimmed, in its own case" {
  expect parse(" KEEP\t  Round  the Corner \u{a0}") == :keep("Round  the Corner")
  expect parse("keep keep") == :keep("keep")
  expect parse(" MIRROR\t  Round  the Corner \u{a0}") == :mirror("Round  the Corner")
}

test "a keyword is a line's whole first word" (start: List<u8>, end: List<u8>) {
  line = concat([
    each([], start),
    each("keep", "KeEp", "kee", "\u{212a}eep"),
    each("", " ", "\t", "\u{b}"),
    end,
  ])
  words = line.utf8_lossy().lower_ascii()
  expect (after_keyword("keep", line) is not none) == (words.words().first() == "keep")
}

test "a title has 1 to 40 characters, and no control characters" {
  for title in ["é".repeat(1), "é".repeat(40)] { expect parse("keep {title}") == :keep(title) }
  expect parse("keep {"x".repeat(41)}") fails :bad_title
  for title in ["", "\u{a0}", "a\tb", "a\rb", "\u{1b}[1m", "a\u{7f}", "a\u{9b}"] {
    expect parse("keep {title}") fails :bad_title
    expect parse("mirror {title}") fails :bad_title
  }
}

test "a title needs one character that can be seen, and keeps the rest beside it" {
  unseen = each("\u{200b}", "\u{ad}", "\u{34f}", "\u{115f}", "\u{202e}", "\u{fe0f}", "\u{e0fff}")
  expect parse("keep {unseen}") fails :blank_title
  expect parse("mirror {unseen} \u{3000}\u{2028}{unseen}") fails :blank_title

  // The blank Braille pattern and a lone accent merely look blank.
  for seen in ["a", "\u{fffd}", "\u{2800}", "\u{301}"] {
    title = "{unseen} {seen}{unseen}"
    expect parse("keep {title}") == :keep(title)
  }
}

test "a blank title's length and control characters are refused first" {
  expect parse("keep {"\u{200b}".repeat(40)}") fails :blank_title
  expect parse("keep {each("\u{200b}".repeat(41), "\u{200b}\t\u{200b}")}") fails :bad_title
}

test "a title that isn't UTF-8 is refused as such, whatever else is wrong with it" {
  line = concat([each("keep ", "mirror "), each("", "a\t", "x".repeat(41)), [0xe9], each("", " ")])
  expect parse(line) fails :title_not_utf8
}

test "any other line that isn't UTF-8 has the mistake that it would with an unknown letter" {
  expect parse(concat([each("", "keep", "mirror", "play "), [0xe9]])) fails :unknown
  expect parse(concat([[0xe9], " keep Mine"])) fails :unknown
  expect parse(concat(["throw 12 ", [0xe9]])) fails :bad_heading
  expect parse(concat(["declare 7 ", [0xe9], " e"])) == parse("declare 7 \u{fffd} e")
}

test "no line makes the parser panic" (line: Text, bytes: List<u8>) {
  _ = parse(line) catch _ {}
  _ = parse(concat([each("", "keep ", "mirror "), bytes])) catch _ {}
}
