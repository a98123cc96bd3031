// Cuts up the reply to `play`, so that each part can be compared with the narrator's.
import ./drawing

pub data PlayReply { film: List<Text>, diary: List<Text>, ledger: List<Text>, conclusion: Text }

pub fn PlayReply.new(reply: Str) -> PlayReply {
  (film, some(rest)) = reply.cut_text("{drawing.film_key}\n\n") else panic("no film")
  (diary, ledger, conclusion) = match rest.split_text("\n\n").list() {
    [diary, conclusion] => (diary, "", conclusion)
    [diary, ledger, conclusion] => (
      diary,
      ledger.strip_prefix("Arrivals from the future:\n") else panic("no heading"),
      conclusion,
    )
    else => panic("too many parts")
  }

  PlayReply {
    film: film.lines().map(line => Text(line)),
    diary: diary.lines().map(line => Text(line)),
    ledger: ledger.lines().map(line => Text(line)),
    conclusion: conclusion.replace("\n", " "),
  }
}

// Sorts the diary's lines by ball. Ball 1's story comes first.
pub fn PlayReply.stories(self) -> List<List<Text>> {
  var stories = List<List<Text>>(), day = ""
  for line in @diary {
    (label, some(sentence)) = line.cut_text("Ball ") else panic("no ball")
    (digits, some(deed)) = sentence.cut(' ') else panic("no deed")
    number = digits.to_int() else panic("no number")
    if not label.is_blank() { day = label.trim() }
    stories.grow_to(number, [])
    stories[number - 1].push("{day}: {deed}")
  }

  stories
}

// Cuts the film into its pictures. Each strip has six lines and a blank one, and a picture starts
// at every 16th column.
pub fn PlayReply.frames(self) -> List<List<Text>> {
  var frames = List<List<Text>>()
  for strip in @film.chunks(7) {
    for left in 0..strip[0].size by 16 {
      frames.push(strip[..6].map(line => Text(line[left..].first_bytes(16).trim_end())))
    }
  }

  frames
}
