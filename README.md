# Catch It Last Tuesday

This is a time travel puzzle for the terminal. Your friend was in the yard last Tuesday, the 9th,
and you have the ball now. You aim it through hoops that change the day, place deflectors, and
declare when its copies from the future will appear. Copies that meet knock each other aside. You
win if the ball is caught in a history that agrees with itself.

The game comes with ten yards, from a single hop to a ball that sends itself, and that nobody threw.
You can also build yards of your own, mirror a yard to make a new one, and share them with other
players in a plain text file.

## Playing
Build the game and start it from the top of this project:

    stet build
    tmp/main

It shows the first yard, and then reads a command from each line:

         a b c d e f g     T  you, who can throw on Fri 12, Sat 13 or Sun 14
      1  . . . . . . .     C  the catcher, who is only here on Tue 9
      2  . . . . . . .     X  a hoop, 7 days back
      3  . T . X . C .
      4  . . . . . . .
      5  . . . . . . .

A ball rolls one square a day. If you throw it east on the 12th, it goes into the hoop on the 14th,
so it came out on the 7th. Type that throw, declare that arrival, and play out the days:

    throw 12 east
    declare 7 X east
    play

The game draws each day. Then it tells what happened, says which arrivals were really sent, and
gives its verdict:

    Sun 7   Ball 2 comes out of hoop X heading east, from the future.
    Tue 9   Ball 2 is caught.
    Fri 12  Ball 1 is thrown east.
    Sun 14  Ball 1 goes into hoop X heading east, bound for Sun 7.

    Arrivals from the future:
      Sun 7, hoop X heading east: declared, and sent on Sun 14

    The ball reaches the catcher.
    YOU WIN! This history agrees with itself.
    Type next for the next yard.

If you throw on the 13th instead, nothing sends the ball that you declared. The history is rejected
at its earliest contradiction:

    REJECTED. The earliest contradiction is on Sun 7.
    A ball comes out of hoop X heading east, but none goes in that way on Sun 14.

A history that agrees with itself but has no catch gets the third verdict, `MISSED`.

Type `help` for the commands, `rules` for how the ball moves, and `hint` or `solution` if you're
stuck.

## Your own yards
`build` copies the yard that you're in, and your plan for it, into a draft, replacing any earlier
one. `yard 3` leaves the draft, and `draft` goes back. You plan and `play` there as anywhere, but a
win marks nothing, and there's no `hint`, `solution`, `next` or `mirror`. These work only in the
draft:

| Command | What it does |
|-|-|
| `put c4 #` | Sets a square to `.`, `~`, `#`, `/` or `\`. Such a deflector is the yard's own. |
| `put c4 T`, `put c4 C` | Moves the thrower or the catcher, leaving grass. |
| `put d3 X -7`, `put d3 X 2` | Sets or moves hoop W, X, Y or Z, to send 1 to 28 days back or forward. |
| `allow 2` | Gives the player 0 to 9 deflectors, but never fewer than you've placed. |
| `keep Short hop` | Makes the draft a yard, numbered from 11, if its plan wins as it stands. |

`put` replaces what was there, unless that's the thrower, the catcher or a deflector of your plan.
Declarations stay with a hoop that moves or changes its days, and go if it's replaced or now sends
forward.

A kept yard starts unwon with an empty plan, and plays and counts like any other. Your plan is its
solution, and its one hint gives the throw. You stay in the draft, and later edits don't touch
what's kept. Keeping under exactly the title of one of your own yards replaces it, under its old
number. The game's ten never change.

A title is UTF-8 text of 1 to 40 characters, with no control characters. One that you type can't be
made only of Unicode's spaces and default-ignorable characters, such as the zero-width space. Those
may stand beside any other, and stay in the title. A blank title that's already in a file loads.
Titles are the same only if their code points are, so the two Unicode spellings of "Café" name two
yards. Other titles that merely look blank or alike are allowed.

### Mirror images
`mirror Other side` keeps the yard that you're in, flipped from left to right, as one of your own.
Columns a and g change places, as do b and f, and c and e, and each deflector takes the other slant.
Hoops keep their letters and days, and you get as many deflectors. The solution is the original's,
flipped in the same way, with east and west exchanged. Your plan plays no part, and you needn't have
won the original.

The title, the number, the hint and the saving are as for `keep`. You stay where you are, even if
that's the yard that's replaced, and any draft is left as it was.

Knocks always turn right, so a solution that relies on one can lose when it's flipped. Such a yard
has no mirror image, and `mirror` is refused. Of the game's ten, that's so for yards 9 and 10.

### Saving and sharing
To save your yards, start the game with the name of a file:

    tmp/main my.yards

This loads your own yards from my.yards, in order, and saves each `keep` or `mirror` there before
confirming it. A missing file is made at the first save. With no file, your yards last for the
sitting. Wins, plans and the draft are never saved.

Another sitting or an editor may change the file while you play. A save is refused if the file's
yard of that title is neither the one that your sitting has under it, nor the one being saved. Yards
differ if their picture, hoops, number of deflectors or solution do, however the file spells them.
You can choose another title, or start the game afresh, see that yard and replace it. A yard that
you take out of the file during a sitting, or delete with the file, isn't put back by saving
another.

The file is plain text, which you can edit, join to others and send. Blank lines are ignored. Each
yard is a title, five rows of picture with one `T` and one `C`, a line for each hoop, the number of
deflectors, and the solution:

    title There and back
    . . . . . . .
    . . . . . C .
    T . Z . Y . .
    . . . . . . .
    . . . . . . .
    hoop Y 1
    hoop Z -12
    allow 2
    place f3 /
    throw 14 east
    declare 4 Z east

If the file can't be read, breaks this form or the limits above, repeats a title or has a solution
that doesn't win, the game doesn't start. It leaves the file alone, says why on standard error, with
the line and the yard's title where there is one, and exits with 1.

### If a save fails
A yard that can't be saved is refused, and the file is left or put back as it was. There are two
limits to that.

- If a disk fails so that the save can be neither finished nor undone, the refusal says that the
  yard may be in the file.
- If a save fails at its last step, and another sitting saves before it's undone, then the refused
  yard may stay in the file, or the other sitting's identical yard may go from it. The game holds no
  lock from a save to its undoing.

## What's proved, and what's only tested
Each topic below is sorted by how sure you can be of it.

- What's **proved** holds for every yard and every plan, unless the program panics, which no test
  has seen it do. The proofs assume that one function returns: `calendar.name`, which names a day.
- What's **checked** is tested by the game itself, each time that it could go wrong.
- What's **only tested** has been tried on examples, or compared with a separate, simple model.

To see for yourself, run `stet prove --thorough`, and then `stet test --thorough --scripts`.

The proofs have two gaps in common, which are telling [what you typed](#commands-and-titles) and
handling [the file](#the-file). So the rules for keeping and mirroring are about the yards in a
sitting, which is one run of the game.

### How balls move
These are proved:
- **The days.** Each ball that's still in play rolls exactly once a day, up to day 28. The throw and
  each declared arrival appear exactly once, on their day, at their square and with their heading.
  So does a ball that's sent forward, unless that's past day 28. Nothing else appears or rolls.
- **A roll.** A ball moves one square, or leaves at the edge. A deflector turns it as a mirror
  would, and a post reverses it. Water and the thrower stop it, a hoop changes only its day, and
  it's caught exactly when it reaches the catcher last Tuesday. Any other ball rolls on.
- **A knock.** A ball is knocked exactly when it rolls onto the same square as another or trades
  squares with it. Both then turn right, before their squares act on them. A ball doesn't roll on
  the day that it's thrown or comes out of a hoop, so nothing knocks it then, even on its square.
- **Copies never merge.** On no day do two balls in play have the same square and heading, and no
  two ever go back to make the same arrival.

It's only tested that these are the intended rules. Every move and the whole verdict are compared
with the model on 10,000 random yards, with the player's deflectors among them.

### The reply to `play`
These are proved:
- **The verdict.** A history agrees with itself when each declared arrival matches exactly one
  departure into the past in day, hoop and direction, and each such departure matches exactly one
  arrival. It's rejected exactly when it doesn't agree, and wins exactly when it agrees and a ball
  is caught.
- **The contradiction** in a rejection is real, and none comes before it by day, then hoop, then
  direction. The list of arrivals is made from the same count, which has each arrival that was
  declared or sent, once and in that order.
- **The closing words** say rightly whether there was a catch, give that verdict, and for a
  rejection name the contradiction's day.

These are only tested:
- **The rest of the reply,** and how it's put together, match the model for plans that are typed
  into thousands of random yards. That covers the pictures, the diary, the wording of the list of
  arrivals, the explanation of a contradiction, and the count of balls that were never thrown.
- **A win** is always a catch of the thrown ball, however many hoops later, and never of one from
  nowhere.
- **Days** get the right names.

### Plans and the draft
These are proved:
- **A change to a plan** is accepted exactly when the rules allow it. It then alters what it names
  and nothing else, and one that's refused leaves the plan as it was.
- **An edit to the draft** is accepted exactly when the rules allow it, and one that's refused
  changes nothing. `put` alters its square, and leaves grass where the thrower, the catcher or that
  hoop stood. A declaration stays exactly if its hoop is still there and sends back. `allow` alters
  only the number of deflectors.
- **A plan's limits** hold after any change or edit. It never has more deflectors than the yard
  gives, or one that's off the grass. Each arrival is declared once, at a hoop that sends back.
- **A sitting.** A yard becomes won exactly when you `play` it and win, and then it stays won. Its
  plan changes only when you make an accepted change in that yard. The exception to both is a yard
  that `keep` or `mirror` replaces, which starts afresh. `build` copies the current yard and plan
  into the draft, which then changes only by what's accepted there.

It's only tested that these are the intended edits, by comparing thousands of random ones with a
model.

### Yards and their solutions
It's proved that the solution of each of the ten yards wins, starting from an empty plan.

These are checked:
- **An own yard's solution** is read by the game's parser and played from an empty plan, each time
  that the yard is kept, mirrored or loaded. A sitting can't hold a yard unless that wins.
- **A yard that's made or edited** has its thrower and hoops on their own squares, and no two hoops
  share a letter. The proofs rely on this. The ten yards are made when the program is built, so a
  picture that breaks it won't build.

These are only tested:
- **A picture** is turned into the right yard.
- **Typing what `solution` prints** wins, whatever was tried before.
- **Without a knock,** the first five yards have just one answer, and the last five have none.

### Keeping and mirroring
These are proved:
- **Keeping.** The draft is kept exactly when its plan wins and, if there's a file, the save reports
  success. The kept yard has the draft's picture, hoops and number of deflectors.
- **Mirroring.** Outside the draft, the current yard's mirror image is kept exactly when its flipped
  solution wins and, if there's a file, the save reports success. Each piece is on the opposite
  square, deflectors have the other slant, and the hoops' letters and days and the number of
  deflectors are the same. Flipping a picture and its moves twice gives them back.
- **The new yard** starts unwon with an empty plan. It replaces the own yard with that title, or
  else comes last, so no two own yards share a title. Your place, the draft and the sitting's other
  yards stay as they were, and a refusal changes no yard in the sitting.

These are only tested:
- **A kept yard's solution** is the draft's plan. Thousands of random keeps are compared with a
  model.
- **A mirror image** shows the flipped solution, and can be mirrored in turn, which gives back the
  first yard and its solution's moves. Hundreds of winning yards, with and without knocks, are
  compared with the model's flip.

### Commands and titles
These are proved:
- **A title.** The game gets each line's bytes as they were read. If it takes a line as `keep` or
  `mirror`, the rest of that line is UTF-8, and the title is exactly that text, trimmed.
- **A line that isn't understood** changes nothing.

It's checked that each typed title has a character that can be seen. `keep` and `mirror` can't be
given one that has none.

These are only tested, on examples:
- **The parser** tells which command you typed, and which titles to refuse, such as blank ones.
- **The game** reads and prints lines, moves between yards and words its other replies rightly.

### The file
These are proved:
- **Only `keep` and `mirror`** write to a file.
- **Other yards stay.** The list of yards that a save writes out has each one that it has just read,
  unchanged and in its place. The only one that it may replace has the title being saved, and is the
  same as one of this sitting's own.

These are only tested:
- **A save** goes to the file that you named, and all the yards there load again.
- **The yards' text** is read and written rightly. Over a thousand random yards come back the same,
  and each kind of mistake is refused at its line, on examples.
- **A title** comes back as it was typed, or is refused if it isn't UTF-8, on 300 random ones.
- **A save is refused no more often than it should be** for a different yard in the file. Three
  sittings and an editor take 1,500 random turns, and each save's outcome and the file's bytes are
  compared with a model's.
- **Sittings take turns, and a failed save is undone,** within [the limits above](#if-a-save-fails).
  A simulated machine tries a failure at each step, a kill, a power cut, four sittings that keep or
  mirror at once, two that want one title, and one that saves while another's save is undone.
