# Reviews

## 2027-01-06, at 19a3520
I found one bug.

### Bug: a title that isn't UTF-8 silently replaces a yard with a different title
The input is two titles as a Latin-1 terminal or command file sends them, "Café" and "Cafè":

    printf 'mirror Caf\351\nyard 2\nmirror Caf\350\n' | tmp/main my.yards

- **The right answer** is to refuse both titles, as the game does in a file ("The title isn't UTF-8
  text."), or else to keep two yards. Only "exactly the title" of an own yard replaces it, and rules
  7 and 10 in NOTES.md say that no other yard is lost.
- **The program** answers "Kept as yard 11: Caf�" twice. The file then has just the second yard,
  under a title that nobody typed, and the first is gone.

`keep` does the same, and there the lost yard is one that was built by hand. In a code page such as
Windows-1251, any two Cyrillic words of one length collide. This keeps "Пруд" and then "Мост", and
ends with one yard:

    printf 'build\nthrow 12 e\ndeclare 7 X e\nkeep \317\360\363\344\nput a1 ~\nkeep \314\356\361\362\n' |
      tmp/main other.yards

### For the owner to decide
These follow NOTES.md, so I don't count them as bugs. I saw each happen.
- **A save can replace a yard that the sitting has never shown.** Start two sittings on one new
  file. Type `mirror Mine` in the first, and `yard 2` and `mirror Mine` in the second. Both say "Kept
  as yard 11: Mine", and the first one's yard is gone from the file. Likewise, edit a yard's picture
  in the file during a sitting, and mirror that yard under its own title: the edit is lost. Should
  such a save be refused, or at least say that it replaced something?
- **Yards that go from the file during a sitting aren't saved again.** Type `mirror Mine`, delete the
  file, and type `mirror Two`. The reply is "Kept as yard 12: Two", but the new file has only Two, so
  Mine ends with the sitting. Should the game warn of that while it still has the yard?
- **Yards 9 and 10 can't be mirrored,** though the ticket makes no exception. This is already the
  open question in NOTES.md.

### What else I tried, and found right
- 3,300 random yards, typed in with `put` and played, against a model that I wrote from the rules.
  Each verdict and earliest contradiction agreed. The 300 wins were kept, loaded, mirrored and
  mirrored back, and the file was the model's, byte for byte. None of those wins had a knock, so I
  tried mirroring with knocks only on yards 6 to 10.
- Hoops of 28 days either way, an arrival on day 28, huge yard numbers, a line of 100 MB, and the
  game piped into itself.
- Titles with odd spaces, controls, joiners, direction marks, a byte-order mark and the word "title".
- A file cut at each of its 1,255 bytes, and damaged in 1,500 random ways. Each one loaded, or was
  refused with a line number. Also a file joined to itself, with no last newline, with Windows line
  ends, in UTF-16, and one that went bad during a sitting.
- A symbolic link, a dangling one, a folder and a pipe as the file. A save through a hard link
  leaves the other name with the old contents. I couldn't try a file that I may not write.
- Eight sittings saving 320 yards at once, and 25 kills during saves. No confirmed yard was lost.
- 50,000 yards, which took 0.9 s to load, and 0.7 s more for a `mirror`.

## 2027-01-06, second review, at b7e4b20
I looked where the review above didn't, and found no new bug. The code hasn't changed since, so its
bug and its questions still stand.

### For the owner to decide
These follow NOTES.md, so I don't count them as bugs. I saw each happen.
- **The refusal of `mirror` reaches well beyond yards 9 and 10.** Of 28 random yards whose win has a
  knock, it refused 15. Of 1,500 variations on those, most with balls from nowhere, it refused 1,492.
  In each the flipped solution does lose. So the open question in NOTES.md matters for many of the
  paradoxes that players will build.
- **A title can be invisible, or look just like another.** `mirror` and one zero-width space (U+200B)
  keeps a yard whose line in `yards` shows only its number. "Café" with é as one code point, and with
  e and a combining accent, are two yards, so retyping a friend's title may add a yard where you
  meant to replace one. Nothing is lost. Should blank titles be refused, and such pairs count as one?

### What I tried, and found right
- Wins with a knock, which the review above had only on the game's own yards. I loaded, played and
  mirrored those 1,528 against a model of my own. The same 21 had mirror images, and mirroring those
  back gave the model's file, byte for byte.
- The rest of `play`'s reply, on those wins and on 1,500 random plans with up to 400 declarations
  drawn: each day's picture, each ball's lines in the diary, the numbers of the thrown ball's copies,
  and the count of balls that were never thrown.
- A win with 157 arrivals. A file of 100 of them loaded, played and saved a mirror image in 0.07 s.
- Every layout of deflectors and every throw in the ten yards. Without a knock, the thrown ball has
  one way to win in each of the first five, and none in the rest. I also read the hints against the
  solutions' diaries.
- 1,500 files with one mistake at a known line, among blank lines and with either kind of line end.
  Each was refused at that very line. A losing yard's title is reported intact with backslashes,
  emoji and joiners in it.
- A read-only file, a read-only folder and an unreadable file, as root without its capabilities, and
  a limit on file size. Each was refused, and no refused save showed in the file. A save keeps the
  file's permissions.
- File names of 255 bytes, with a newline and not in UTF-8, and /dev/null. A link pointed elsewhere
  and a folder renamed during a sitting. A real terminal, left by Ctrl-D and by Ctrl-C, and commands
  with a byte-order mark and Windows line ends.
