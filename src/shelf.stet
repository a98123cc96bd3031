// Loads own yards from the player's file, and saves them there.
import file_changes
import io
import ./puzzles { Winnable }
import ./yard_file

// A save failed at its very end, and then the old file couldn't be put back.
pub data NotUndone {}

// The file has a yard of that title which is neither the sitting's nor the one being saved.
pub data TitleTaken {}

pub fn load(file: Path) -> List<Winnable> {
  claim if succeeds { yard_file.titles_differ(result) }

  yard_file.read(contents_of(file) else [])
}

fn contents_of(file: Path) -> List<u8>? {
  io.read(file) catch io.Error { reason: :missing, .. } { return none }
}

// Adds the yard, or replaces the one with its title. This starts from the file as it is now, since
// another sitting or an editor may have changed it. `known` is the yard that the sitting has under
// that title, and no other may be replaced.
pub fn save(file: Path, puzzle: Winnable, known: Winnable?) {
  var before: List<u8>? = none, after: List<u8>? = none
  io.update(file, contents => {
    saved = with_yard(contents else [], puzzle, known)
    before = contents.map(bytes => copy bytes)
    after = saved
    saved
  }) catch io.Error(cause) {
    if after is some(saved) {
      undo(file, before, saved) catch _ { fail NotUndone {} }
    }

    fail cause
  }
}

fn with_yard(contents: [u8], puzzle: Winnable, known: Winnable?) -> List<u8> {
  var own = yard_file.read(contents)
  if own.find_where(other => other.title == puzzle.title) is some(at) {
    // `puzzles.from_plan` made all of these, so how the file spells a yard makes no difference.
    if own[at] != known and own[at] != puzzle { fail TitleTaken {} }
    own[at] = puzzle
  } else {
    own.push(puzzle)
  }

  yard_file.write(own).into_bytes()
}

// A save's last step is to sync the folder. If that's what failed, the new file is already in
// place, and a yard that was refused would come back next time.
fn undo(file: Path, before: List<u8>?, saved: List<u8>) {
  if before == saved { return }
  seen = file_changes.snapshot(file)
  if seen.bytes != saved { return }
  restored = before else return seen.remove_if_unchanged(file)
  io.update(file, now => if now is some(newer) and newer != saved { copy newer } else { restored })
}
