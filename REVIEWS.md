# Reviews

## 2027-01-06, at 19a3520
I found one bug.

### Bug: a title that isn't UTF-8 silently replaces a yard with a different title
The input is two titles as a Latin-1 terminal or command file sends them, "Café" and "Cafè":

    printf 'mirror Caf\351\nyard 2\nmirror Caf\350\n' | tmp/main my.yards

- **The right answer** is to refuse both titles, as the game does in a file ("The title isn't UTF-8
  text."), or else to keep two yards. Only "exactly the title" of an own yard replaces it, and rules
  7 and 10 in NOTES.md say that no other yard is lost.
- **The program** answers "Kept as yard 11: Caf�" twice. The file then has just the second yard,
  under a title that nobody typed, and the first is gone.

`keep` does the same, and there the lost yard is one that was built by hand. In a code page such as
Windows-1251, any two Cyrillic words of one length collide. This keeps "Пруд" and then "Мост", and
ends with one yard:

    printf 'build\nthrow 12 e\ndeclare 7 X e\nkeep \317\360\363\344\nput a1 ~\nkeep \314\356\361\362\n' |
      tmp/main other.yards

### For the owner to decide
These follow NOTES.md, so I don't count them as bugs. I saw each happen.
- **A save can replace a yard that the sitting has never shown.** Start two sittings on one new
  file. Type `mirror Mine` in the first, and `yard 2` and `mirror Mine` in the second. Both say "Kept
  as yard 11: Mine", and the first one's yard is gone from the file. Likewise, edit a yard's picture
  in the file during a sitting, and mirror that yard under its own title: the edit is lost. Should
  such a save be refused, or at least say that it replaced something?
- **Yards that go from the file during a sitting aren't saved again.** Type `mirror Mine`, delete the
  file, and type `mirror Two`. The reply is "Kept as yard 12: Two", but the new file has only Two, so
  Mine ends with the sitting. Should the game warn of that while it still has the yard?
- **Yards 9 and 10 can't be mirrored,** though the ticket makes no exception. This is already the
  open question in NOTES.md.

### What else I tried, and found right
- 3,300 random yards, typed in with `put` and played, against a model that I wrote from the rules.
  Each verdict and earliest contradiction agreed. The 300 wins were kept, loaded, mirrored and
  mirrored back, and the file was the model's, byte for byte. None of those wins had a knock, so I
  tried mirroring with knocks only on yards 6 to 10.
- Hoops of 28 days either way, an arrival on day 28, huge yard numbers, a line of 100 MB, and the
  game piped into itself.
- Titles with odd spaces, controls, joiners, direction marks, a byte-order mark and the word "title".
- A file cut at each of its 1,255 bytes, and damaged in 1,500 random ways. Each one loaded, or was
  refused with a line number. Also a file joined to itself, with no last newline, with Windows line
  ends, in UTF-16, and one that went bad during a sitting.
- A symbolic link, a dangling one, a folder and a pipe as the file. A save through a hard link
  leaves the other name with the old contents. I couldn't try a file that I may not write.
- Eight sittings saving 320 yards at once, and 25 kills during saves. No confirmed yard was lost.
- 50,000 yards, which took 0.9 s to load, and 0.7 s more for a `mirror`.
