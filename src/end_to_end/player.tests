// What a player types and reads, for the tests that run the real main.
import server/scenarios { HostProcess, start_command, wait }

// The lines that make a draft whose plan wins.
pub const winning_draft = "build\nthrow 12 e\ndeclare 7 X e\n"

pub fn keeping(title: Str) -> Text { "{winning_draft}keep {title}\n" }

pub fn last_reply(output: Str) -> Str { output.trim_end().cut_last_text("\n\n").1 else "" }

pub fn start_sitting() -> HostProcess {
  game = start_command("my.yards")
  wait(1s)
  game
}

pub fn reply_to(game: HostProcess, lines: Str) -> Text {
  game.type_text(lines)
  wait(1s)
  last_reply(game.stdout())
}

pub const clash = "Not kept, because the file now has a different yard with that title."
