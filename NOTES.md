# Notes

## Open questions
- May the game lock the file's folder, or keep a lock file there? A save that fails at its last step
  is undone in a turn of its own, and another sitting can save in between. If it saves the very same
  yard under the same title, the undo takes that yard out although it was confirmed, against rule 7.
  If it saves any other, the refused yard stays in the file. One lock around the save and its undo
  would stop both, but package.stet lets the game edit only the file itself.

## Rules that must always hold
1. I win exactly when the catcher gets the ball in a history that agrees with itself.
2. A history agrees with itself only if each arrival from the future matches exactly one departure
   in day, hoop and direction, and each departure matches exactly one arrival.
3. When my history is rejected, I'm told a real contradiction, and there's no earlier one.
4. Every yard that I can play, the game's own, kept or loaded, is won by the solution that it shows
   me, whatever I've tried before. The draft shows none.
5. Rolling copies that meet knock each other aside. None passes through another, or merges with it.
6. I can't place more deflectors than the yard gives me, and a move that's refused changes nothing.
7. A yard that I've kept comes back the same next time, unless I replace it.
8. No edit leaves a plan that the yard wouldn't allow, and a refused one changes nothing.
9. Mirroring a mirror image gives me back the first yard's picture, and the moves of its solution.
10. `mirror` changes no yard but the own yard with that title, and a refused one changes nothing, in
    the sitting or in the file.
11. A save never replaces a yard in the file with a different one, unless this sitting loaded or
    saved that very yard.
12. A kept yard has exactly the title that I typed, trimmed.

## Other rules
### Playing
- The calendar has 28 days. The catcher is only there on the 9th, and on other days that square is
  rolled over like grass. The player throws once, on the 12th, 13th or 14th.
- Time ends with the calendar. A ball that's sent to before day 1 is a contradiction. One that's
  sent past day 28, or is still rolling then, is lost without a line in the diary.
- A ball rolls one square a day. A deflector turns it as a mirror would, and a post reverses it.
  Water, the edge of the yard and the thrower's square stop it.
- A ball comes out of the hoop that it went into, with the same heading. Only arrivals from the
  future are declared, and a ball that's sent forward comes out by itself.
- Balls meet when they roll onto the same square or trade squares. Each turns to its own right,
  once, however many it meets. Then its square acts on it.
- A ball meets no other on the day that it's thrown or comes out of a hoop.
- The diary gives a knocked ball's heading after any deflector or post on that square has acted.
- A ball that goes back in time with no arrival declared for it is a contradiction.
- A ball may send itself, in a loop that nobody threw.
- A contradiction belongs to the day of the arrival, made or missed. Of several on one day, the one
  named is at the first hoop by letter, and then the first heading clockwise from north.
- An arrival can't be declared twice. There's no other limit on how many are declared.
- A deflector goes on empty grass and stays for all 28 days. Placing one on your own turns it. The
  yard's own deflectors can't be moved, except by `put` in the draft.
- `play` needs a throw. Every yard is open from the start, and keeps its plan for the sitting.
  Only own yards are saved between runs, and asking for a hint or the solution costs nothing.
- The solution that's shown begins with `clear`, so typing it replaces the player's plan.

### Building
- `build` in the draft leaves it as it is. While you're there, `yards` points at no yard.
- `put` is refused on the thrower and the catcher even if it would put the same one there.
- A hoop's declarations keep their day and heading when it moves or changes its days. They're
  dropped when it's replaced, even by another hoop, or now sends forward, and don't come back.
- A title is trimmed of any Unicode space, and its characters are counted as code points. It may be
  the title of one of the game's ten, and then names an own yard beside that one.
- A solution's deflectors are in the order of their squares' names, so a5 comes before b1. Arrivals
  on one day are in the order of contradictions.
- `mirror` is refused if the flipped solution doesn't win. A knock alone is no reason to refuse
  it, so yards 6 to 8 have mirror images, though their copies take each other's paths there.
- A bad title is refused as such wherever you are, before any other refusal. Its encoding is checked
  first, then its length and control characters, and then that it can be seen.

### The file
- `mirror` saves just as `keep` does, so all that's said of `keep` here goes for it too. It flips
  the yard as this sitting has it, whatever the file now says.
- `keep` reads the file again, and adds or replaces just its own title there. So what another
  sitting or an editor has done to the other yards stays, and shows at the next start, when the
  numbers may differ. If the file has gone bad meanwhile, `keep` is refused.
- The refusal for a different yard with that title comes after the others. Nothing is written then,
  so a fault that only a write would show, such as a full disk, goes unreported.
- `keep` writes the whole file in the game's own spacing and order of lines. It makes no folders.
- If the disk fails so that a save can be neither finished nor undone, `keep` is refused, and says
  that the yard may be in the file even so. A refused `keep` doesn't change the exit code.
- The file is UTF-8. Windows line ends, byte-order marks and extra spaces are accepted. Lines other
  than the picture and the title itself may be in either case.
- A yard's `hoop` lines may come in any order, and so may its solution's lines. The solution has one
  `throw`, and names a square or an arrival once. It's shown in the usual order.
- The first mistake in the file is the one that's reported. Something that's missing is reported at
  the line that stands in its place, or else at the last line of its picture or its yard. A solution
  that loses is reported at its last line.
