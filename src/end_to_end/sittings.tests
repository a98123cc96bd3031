// Replays the transcripts in test/sittings. Each has any files that it starts with, and then its
// runs of the game, in order and on one disk:
//
//   === file NAME   The lines below are that file's.
//   === run ARGS    The game starts. It has to print exactly the unmarked lines below.
//   >>> LINE        The player types this.
//   !!! MESSAGE     The game has to say this on standard error, and exit with 1.
import server/scenarios { CommandResult, run_command, write_file }
import /src/main { with_game }

const transcripts = embed "../../test/sittings/"

fn replay(name: Str) {
  (_, contents) = transcripts.first_where(file => file.0 == "{name}.txt") else panic("no such file")
  transcript = contents.utf8() else panic("a transcript is text")
  sections = transcript.strip_prefix("=== ") else panic("a transcript begins with a heading")
  with_game(() => {
    for section in sections.split_text("=== ") {
      (heading, some(body)) = section.cut('\n') else panic("a heading is a whole line")
      match heading.cut(' ') {
        ("file", some(path)) => write_file(path, body)
        ("run", arguments) => expect_run(arguments else "", body)
        else => panic("a heading is a file or a run")
      }
    }
  })
}

fn expect_run(arguments: Str, body: Str) {
  var input = "", expected = CommandResult {}

  // `lines` would drop the carriage returns that a player types.
  for line in body.trim_suffix("\n").split('\n') {
    if line.strip_prefix(">>> ") is some(typed) {
      input.add("{typed}\n")
    } else if line.strip_prefix("!!! ") is some(message) {
      expected.stderr.add("{message}\n")
      expected.exit_code = 1
    } else {
      expected.stdout.add("{line}\n")
    }
  }

  expect run_command(arguments, input: input) == expected
}

test "help, the rules and the hints are shown, and quit ends the sitting" with scenarios {
  replay("help_and_hints")
}

test "rejected histories, the calendar's ends and knocks have the owner's wording" with scenarios {
  replay(each("rejected_histories", "calendar_ends", "knocks"))
}

test "refused moves and typing mistakes have the owner's wording" with scenarios {
  replay(each("plan_refusals", "typing_mistakes"))
}

test "a yard is built and kept, and then played in the next sitting" with scenarios {
  replay("build_then_play")
}

test "edits and refusals have the owner's wording" with scenarios {
  replay(each("edits", "keep_refusals"))
}

test "a loaded yard is replaced, and the others come back with it" with scenarios {
  replay("replace_loaded_yard")
}

test "a bad file's message has the title of a yard that loses, or else the line" with scenarios {
  replay(each("file_with_losing_yard", "file_with_wide_row"))
}

test "joined files that repeat a title are refused" with scenarios {
  replay("file_with_repeated_title")
}

test "mirror and its refusals have the owner's wording" with scenarios {
  replay(each("mirror", "mirror_refusals", "mirror_unsaved"))
}

test "a mirror image is saved, and mirrors back in the next sitting" with scenarios {
  replay("mirror_then_back")
}

test "a yard with a knock is mirrored only if its flipped solution wins" with scenarios {
  replay("mirror_knocks")
}

test "the own yard that the player is in is replaced by its mirror image" with scenarios {
  replay("mirror_own_yard")
}

test "blank titles are refused, and other odd ones come back as they were typed" with scenarios {
  replay(each("blank_titles", "odd_titles"))
}

test "a blank title that's already in a file loads, and survives later saves" with scenarios {
  replay("blank_title_in_file")
}

test "a sitting replaces its own yards again and again, however the file spelled them"
    with scenarios {
  replay("untidy_file")
}
