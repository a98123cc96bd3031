// The example under "Playing" in README.md has to run as it's shown.
import server/scenarios { run_command }
import /src/main { with_game }

const readme: [u8] = embed "../../README.md"

// The section's indented paragraphs, without their indent.
fn blocks_under(heading: Str) -> List<Text> {
  text = readme.utf8() else panic("the page is text")
  (_, some(rest)) = text.cut_text("\n## {heading}\n") else panic("no such heading")
  (section, _) = rest.cut_text("\n## ")
  section.split_text("\n\n")
    .filter(paragraph => paragraph.starts_with("    "))
    .map(block => block.lines().map(line => line.trim_prefix("    ")).join("\n"))
}

test "the README's example prints the yard and the verdicts that it shows" with scenarios {
  [_, yard, typed, diary, ledger, win, rejection] =
    blocks_under("Playing") else panic("the example has other parts")
  with_game(() => {
    output = run_command("", input: typed).stdout
    expect output.contains(yard)
    expect output.ends_with("{diary}\n\n{ledger}\n\n{win}\n\n")

    late = typed.replace("throw 12", "throw 13")
    expect run_command("", input: late).stdout.ends_with("{rejection}\n\n")
  })
}
