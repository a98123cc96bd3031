// A typed title reaches the file byte for byte, or is refused.
import random
import unicode
import server/scenarios { read_file, run_command }
import /src/main { with_game }
import /src/yard_file
import ./player { last_reply, winning_draft }

const not_utf8 = "The title isn't UTF-8 text."

test "titles in Latin-1 or Windows-1251 are refused, and make no file" with scenarios {
  with_game(() => {
    latin = concat(["mirror Caf", [0xe9], "\nyard 2\nmirror Caf", [0xe8], "\n"])
    cyrillic = concat([
      "{winning_draft}keep ",
      [0xcf, 0xf0, 0xf3, 0xe4],
      "\nput a1 ~\nkeep ",
      [0xcc, 0xee, 0xf1, 0xf2],
      "\n",
    ])

    output = run_command("my.yards", input: concat([each(latin, cyrillic), "yard 11\n"])).stdout
    expect output.count("\n\n{not_utf8}\n\n") == 2
    expect last_reply(output) == "The yards run from 1 to 10."
    expect read_file("my.yards") is none
  })
}

// Whole characters, and now and then a stray byte, half a character or a surrogate.
fn random_title(edit rng: random.Rng) -> List<u8> {
  good = ["a", "Z", " ", "\u{a0}", "é", "e\u{301}", "\u{fffd}", "\u{200d}", "\u{feff}", "😀"]
  var pieces = List.filled_by(rng.below(6), _ => match rng.below(24) {
    0 | 1 => concat([[u8(0x80 + rng.below(0x80))]])
    2 => copy "😀".bytes[..1 + rng.below(3)]
    3 => concat([[0xed, 0xa0, 0x80]])
    else => copy good[rng.below(good.size)].bytes
  })

  pieces.insert(rng.below(pieces.size + 1), copy "x".bytes)
  pieces.join([])
}

test "whatever bytes are typed as a title, a yard gets exactly those, trimmed, or is refused"
    with scenarios {
  with_game(() => {
    (opening, verb) = each(("", "mirror"), (winning_draft, "keep"))
    var rng = random.new(6), input = copy opening.bytes
    var titles = List<Text>(), replies = List<Text>()
    for _ in 0..300 {
      typed = random_title(edit rng)
      input.append(concat(["{verb} ", typed, "\n"]))
      if typed.utf8() is some(text) {
        title = Text(unicode.trim(text))
        titles.push_unique(title)
        replies.push("Kept as yard {11 + (titles.find(title) else panic("it's there"))}: {title}")
      } else {
        replies.push(not_utf8)
      }
    }

    expect titles.size >= 50 and replies.count(reply => reply == not_utf8) >= 50
    output = run_command("my.yards", input: input).stdout
    expect output.lines().filter(line => not line.is_empty()).last_items(300)
      == replies.map(reply => reply[..])
    expect yard_file.read(read_file("my.yards") else "").map(each => each.title) == titles
  })
}
