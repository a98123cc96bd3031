import random
import system { FakeDisk }
import ./game { Game }
import ./yard_file { Flaw, both, short_hop, there_and_back }

with Fs, Disk, FileInfo, FileControl = FakeDisk.new()

fn yard_in(text: Str) -> Winnable { yard_file.read(text)[0] }

test "a missing file has no yards, and is made by the first save" {
  expect load("my.yards").is_empty()
  expect Fs.files.is_empty()

  save("my.yards", yard_in(short_hop), known: none)
  save("my.yards", yard_in(there_and_back), known: none)
  expect io.read_text("my.yards") == both
}

test "a yard that's replaced keeps its place in the file" {
  io.save("my.yards", both)
  save("my.yards", yard_in(short_hop.replace("#", "~")), known: yard_in(short_hop))
  expect io.read_text("my.yards") == both.replace("#", "~")
}

test "a file that has gone bad isn't written over" {
  io.save("my.yards", "{short_hop}to do\n")
  expect save("my.yards", yard_in(there_and_back), known: none) fails Flaw { line_number: 11, .. }
  expect io.read_text("my.yards") == "{short_hop}to do\n"
}

test "whichever step of a save fails, the file is as it was" {
  has_file = each(false, true)
  if has_file { io.save("my.yards", "\n\n{short_hop}") }
  before = contents_of("my.yards")

  Fs.failing_changes = [each(0..12)]
  save("my.yards", yard_in(there_and_back), known: none) catch e {
    expect e is io.Error(_)
    expect contents_of("my.yards") == before
    return
  }

  expect io.read_text("my.yards") == if has_file { both } else { there_and_back }
}

test "if the disk fails for good, a save says whether the file is as it was" {
  io.save("my.yards", short_hop)
  syncs = each(0..2)
  Fs.syncs_before_failure = syncs
  if syncs == 0 {
    expect save("my.yards", yard_in(there_and_back), known: none) fails io.Error { .. }
    expect io.read_text("my.yards") == short_hop
  } else {
    expect save("my.yards", yard_in(there_and_back), known: none) fails NotUndone {}
    expect io.read_text("my.yards") == both
  }
}

// A model of a yard, with a field for each way in which two can differ. All of them win.
data Design { is_flipped: Bool, has_post: Bool, days: Int, allowance: Int, has_spare_move: Bool }

// Most have the same few features, so that two often differ in just one thing, or in nothing.
fn random_design(edit rng: random.Rng) -> Design {
  Design {
    is_flipped: false,
    has_post: rng.below(4) == 0,
    days: if rng.below(4) == 0 { 2 } else { 1 },
    allowance: if rng.below(4) == 0 { 2 } else { 1 },
    has_spare_move: rng.below(4) == 0,
  }
}

fn Design.moves(self) -> List<Text> {
  (slant, way) = if @is_flipped { (`\`, "west") } else { ("/", "east") }
  spare: List<Text> = if @has_spare_move { ["place d5 {slant}"] } else { [] }
  spare + ["throw 12 {way}", "declare 7 X {way}"]
}

// The lines that make the draft this yard, if it isn't flipped.
fn Design.commands(self) -> List<Text> {
  edits: List<Text> = ["yard 1", "build", "put d1 Y {@days}", "allow {@allowance}"]
  edits + [if @has_post { "put d2 #" } else { "put d2 ." }] + @moves()
}

// The yard as the game writes it, or else as a person might.
fn Design.text(self, title: Str, is_tidy: Bool) -> Text {
  picture = """
    . . . Y . . .
    . . . {if @has_post { "#" } else { "." }} . . .
    {if @is_flipped { ". C . X . T ." } else { ". T . X . C ." }}
    . . . . . . .
    . . . . . . .
    """
  if is_tidy {
    "title {title}\n{picture}\nhoop X -7\nhoop Y {@days}\nallow {@allowance}\n"
      + "{@moves().join("\n")}\n"
  } else {
    "TITLE  {title} \r\n{picture.replace(" ", "  ")}\nHoop y {@days}\nhoop x -7\n\n"
      + "ALLOW {@allowance}\n{@moves().reversed().join("\n").upper_ascii()}\n"
  }
}

// A model of the file, or of a sitting's own yards.
type Designs = Map<Text, Design>

fn text_of(designs: Designs, is_tidy: Bool) -> Text {
  designs.map((title, design) => design.text(title, is_tidy)).join("\n")
}

data Sitting { game: Game, own: Designs }

// Types a keep or a mirror. It has to be refused exactly if the file has a yard of that title that
// is neither the sitting's nor the one being saved. Returns whether it was kept.
fn Sitting.save(edit self, verb: Str, title: Str, design: Design, edit file: Designs) -> Bool {
  before = (contents_of("my.yards"), @game.respond("yards"))
  reply = @game.respond("{verb} {title}")
  if file.get(title) is some(there) and there != design and @own.get(title) != there {
    expect reply == "Not kept, because the file now has a different yard with that title."
    expect (contents_of("my.yards"), @game.respond("yards")) == before
    return false
  }

  file[title] = design
  @own[title] = design
  expect reply.starts_with("Kept as yard")
  expect io.read_text("my.yards") == text_of(file, true)
  true
}

test "whatever other sittings and editors do, a save replaces only a yard that its sitting has" {
  var rng = random.new(5), file = Designs(), outcomes = List<Bool>()
  var sittings = List.filled_by(3, _ => Sitting { game: Game.load("my.yards"), own: Map() })
  for _ in 0..1500 {
    edit sitting = sittings[rng.below(3)]
    title = ["Mine", "mine", "Last Tuesday"][rng.below(3)]
    design = random_design(edit rng)
    match rng.below(10) {
      0..=3 => {
        for line in design.commands() { _ = sitting.game.respond(line) }
        outcomes.push(sitting.save("keep", title, design, edit file))
      }
      4 | 5 => if not sitting.own.is_empty() {
        at = rng.below(sitting.own.size)
        original = sitting.own.values()[at]
        _ = sitting.game.respond("yard {11 + at}")
        image = Design { ..original, is_flipped: not original.is_flipped }
        outcomes.push(sitting.save("mirror", title, image, edit file))
      }
      6 => sitting = Sitting { game: Game.load("my.yards"), own: file }
      7 => {
        file[title] = design
        io.save("my.yards", text_of(file, false))
      }
      8 => io.save("my.yards", text_of(file, false))
      else => {
        file.retain((other, _) => other != title)
        if file.is_empty() {
          io.remove("my.yards")
        } else {
          io.save("my.yards", text_of(file, false))
        }
      }
    }
  }

  expect outcomes.count(is_kept => is_kept) >= 200 and outcomes.count(is_kept => not is_kept) >= 200
}
