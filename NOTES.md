# Notes

## Rules that must always hold
1. I win exactly when the catcher gets the ball in a history that agrees with itself.
2. A history agrees with itself only if each arrival from the future matches exactly one departure
   in day, hoop and direction, and each departure matches exactly one arrival.
3. When my history is rejected, I'm told a real contradiction, and there's no earlier one.
4. Every yard that I can play, the game's own, kept or loaded, is won by the solution that it shows
   me, whatever I've tried before. The draft shows none.
5. Rolling copies that meet knock each other aside. None passes through another, or merges with it.
6. My plan is always one that the yard allows, whatever I change or edit. So I can't place more
   deflectors than the yard gives me.
7. A command that's refused changes nothing, in the sitting or in the file.
8. A yard that I've kept isn't lost, and comes back the same next time, unless I replace it. `keep`
   and `mirror` change only the own yard with their title, and never replace a yard in the file with
   a different one, unless this sitting loaded or saved that very yard.
9. Mirroring a mirror image gives me back the first yard's picture, and the moves of its solution.
10. A kept yard has exactly the title that I typed, trimmed.

Rules 7 and 8 have limits on a failing disk, which README.md gives under "If a save fails".

## Other rules
### Playing
- The player throws once, on the 12th, 13th or 14th, and `play` needs a throw.
- A ball that's sent to before day 1 is a contradiction. One that's sent past day 28, or is still
  rolling then, is lost without a line in the diary.
- A ball that meets several others at once turns right just once.
- The diary gives a knocked ball's heading after any deflector or post on that square has acted.
- A contradiction belongs to the day of the arrival, made or missed. Of several on one day, the one
  named is at the first hoop by letter, and then the first heading clockwise from north.
- There's no limit on how many different arrivals are declared.
- A deflector stays for all 28 days, and placing one on your own turns it. The yard's own deflectors
  can't be moved, except by `put` in the draft.
- Every yard is open from the start, and asking for a hint or the solution costs nothing.
- The solution that's shown begins with `clear`, so typing it replaces the player's plan.

### Building
- `build` in the draft leaves it as it is. While you're there, `yards` points at no yard.
- `put` is refused on the thrower and the catcher even if it would put the same one there.
- A hoop's declarations keep their day and heading when it moves or changes its days. They're
  dropped even if it's another hoop that replaces it, and once dropped they don't come back.
- A title is trimmed of any Unicode space, and its characters are counted as code points. It may be
  the title of one of the game's ten, and then names an own yard beside that one.
- An own yard's solution has its deflectors in the order of their squares' names, so a5 comes before
  b1. Arrivals on one day are in the order of contradictions.
- A knock alone is no reason to refuse `mirror`, so yards 6 to 8 have mirror images, though their
  copies take each other's paths there.
- `mirror` flips the yard as this sitting has it, whatever the file now says.
- A bad title is refused as such wherever you are, before any other refusal. Its encoding is checked
  first, then its length and control characters, and then that it can be seen.

### The file
- A save reads the file again, and adds or replaces just its own title there. So what another
  sitting or an editor has done to the other yards stays, and shows at the next start, when the
  numbers may differ. If the file has gone bad meanwhile, the save is refused.
- The refusal for a different yard with that title comes after the others. Nothing is written then,
  so a fault that only a write would show, such as a full disk, goes unreported.
- A save writes the whole file in the game's own spacing and order of lines. It makes no folders.
- A refused save doesn't change the exit code.
- The file is UTF-8. Windows line ends, byte-order marks and extra spaces are accepted. Lines other
  than the picture and the title itself may be in either case.
- A yard's `hoop` lines may come in any order, and so may its solution's lines. The solution has one
  `throw`, and names a square or an arrival once. It's shown in the usual order.
- The first mistake in the file is the one that's reported. Something that's missing is reported at
  the line that stands in its place, or else at the last line of its picture or its yard. A solution
  that loses is reported at its last line.
