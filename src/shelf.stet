// Loads own yards from the player's file, and saves them there.
import file_changes
import io
import ./puzzles { Winnable }
import ./yard_file

// A save failed at its very end, and then the old file couldn't be put back.
pub data NotUndone {}

// The file has a yard of that title which is neither the sitting's nor the one being saved.
pub data TitleTaken {}

pub fn load(file: Path) -> List<Winnable> {
  claim if succeeds { yard_file.titles_differ(result) }

  yard_file.read(contents_of(file) else [])
}

fn contents_of(file: Path) -> List<u8>? {
  io.read(file) catch io.Error { reason: :missing, .. } { return none }
}

// What a save found in the file, which is none if it was missing, and what it tried to put there.
data Rewrite { before: List<u8>?, after: List<u8> }

// Adds the yard, or replaces the one with its title. This starts from the file as it is now, since
// another sitting or an editor may have changed it. `known` is the yard that the sitting has under
// that title, and no other may be replaced.
pub fn save(file: Path, puzzle: Winnable, known: Winnable?) {
  // `io.update` takes a turn at the file, reads it, calls the closure and writes. Its failure
  // doesn't say how far it got, so the closure records that a write is about to be tried.
  var tried: Rewrite? = none
  io.update(file, before => {
    after = with_yard(before else [], puzzle, known)
    tried = Rewrite { before: before.map(bytes => copy bytes), after }
    after
  }) catch io.Error(cause) {
    if tried is some(rewrite) {
      rewrite.undo(file) catch _ { fail NotUndone {} }
    }

    fail cause
  }
}

fn with_yard(contents: [u8], puzzle: Winnable, known: Winnable?) -> List<u8> {
  var own = yard_file.read(contents)
  if own.find_where(other => other.title == puzzle.title) is some(at) {
    // `puzzles.from_plan` made all of these, so how the file spells a yard makes no difference.
    if own[at] != known and own[at] != puzzle { fail TitleTaken {} }
    own[at] = puzzle
  } else {
    own.push(puzzle)
  }

  yard_file.write(own).into_bytes()
}

// A save's last step is to sync the folder. If that's what failed, the new file is already in
// place, and a yard that was refused would come back next time.
fn Rewrite.undo(self, file: Path) {
  // The file already had this very yard, so it's right however far the write got.
  if @before == @after { return }

  // Most failures leave the old file in place. Looking needs no turn and writes nothing, so it can
  // tell that even on a disk where putting the file back would fail.
  seen = file_changes.snapshot(file)
  if seen.bytes == @after { @put_back(file, seen) }
}

// Another sitting may have saved since the file was `seen`, and its yard mustn't be lost. So both
// ways take a turn, and check the file again during it.
fn Rewrite.put_back(self, file: Path, seen: file_changes.Snapshot) {
  if @before is some(before) {
    io.update(file, now => if now is some(newer) and newer != @after { copy newer } else { before })
  } else {
    seen.remove_if_unchanged(file)
  }
}
