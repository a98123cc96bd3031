import system { FakeDisk }
import ./yard_file { Flaw, both, short_hop, there_and_back }

with Fs, Disk, FileInfo, FileControl = FakeDisk.new()

fn yard_in(text: Str) -> Winnable { yard_file.read(text)[0] }

test "a missing file has no yards, and is made by the first save" {
  expect load("my.yards").is_empty()
  expect Fs.files.is_empty()

  save("my.yards", yard_in(short_hop))
  save("my.yards", yard_in(there_and_back))
  expect io.read_text("my.yards") == both
}

test "a yard that's replaced keeps its place in the file" {
  io.save("my.yards", both)
  save("my.yards", yard_in(short_hop.replace("#", "~")))
  expect io.read_text("my.yards") == both.replace("#", "~")
}

test "a file that has gone bad isn't written over" {
  io.save("my.yards", "{short_hop}to do\n")
  expect save("my.yards", yard_in(there_and_back)) fails Flaw { line_number: 11, .. }
  expect io.read_text("my.yards") == "{short_hop}to do\n"
}

test "whichever step of a save fails, the file is as it was" {
  has_file = each(false, true)
  if has_file { io.save("my.yards", "\n\n{short_hop}") }
  before = contents_of("my.yards")

  Fs.failing_changes = [each(0..12)]
  save("my.yards", yard_in(there_and_back)) catch e {
    expect e is io.Error(_)
    expect contents_of("my.yards") == before
    return
  }

  expect io.read_text("my.yards") == if has_file { both } else { there_and_back }
}

test "if the disk fails for good, a save says whether the file is as it was" {
  io.save("my.yards", short_hop)
  syncs = each(0..2)
  Fs.syncs_before_failure = syncs
  if syncs == 0 {
    expect save("my.yards", yard_in(there_and_back)) fails io.Error { .. }
    expect io.read_text("my.yards") == short_hop
  } else {
    expect save("my.yards", yard_in(there_and_back)) fails NotUndone {}
    expect io.read_text("my.yards") == both
  }
}
