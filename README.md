# Catch It Last Tuesday

A time travel puzzle for the terminal. Your friend was in the yard last Tuesday, and you have the
ball now. Aim it through hoops that change the day, place deflectors, and declare when its future
copies will appear. Copies that meet knock each other aside. You win if the ball is caught in a
history that agrees with itself. There are ten yards, from a single hop to a ball that nobody threw.

    stet build
    tmp/main

It reads a command from each line. Type `help` for the commands, `rules` for how the ball moves, and
`hint` or `solution` if you're stuck. This is the first yard, where X sends a ball 7 days back:

       a b c d e f g
    3  . T . X . C .

And this wins it:

    throw 12 east
    declare 7 X east
    play

`play` draws each day, tells what happened, says which arrivals were really sent, and gives the
verdict: won, missed, or rejected at its earliest contradiction.

## What's proved
These hold for every yard and every plan, unless the program panics, which no test has seen it do.

- **The days.** Each ball that a day leaves in play rolls exactly once on the next, up to day 28,
  among all the others. The throw and each declared arrival appear exactly once, on their day, at
  their square and with their heading. So does a ball that's sent forward, unless that's past day
  28. Nothing else appears or rolls.
- **A roll.** A ball moves one square, or leaves at the edge. It's knocked exactly when it rolls
  onto the same square as another or trades squares with it, and then both turn right. After that, a
  deflector turns it as a mirror would, and a post reverses it. Water and the thrower stop it, a
  hoop changes only its day, and it's caught exactly when it reaches the catcher last Tuesday. Any
  other ball rolls on. A ball doesn't roll on the day that it's thrown or comes out of a hoop, so
  nothing knocks it then, even on its own square.
- **Copies never merge.** On no day do two balls in play have the same square and heading, and no
  two ever go back to make the same arrival.
- **The verdict.** It's a win exactly when a ball is caught, each declared arrival matches exactly
  one departure into the past in day, hoop and direction, and each such departure matches exactly
  one arrival. It's a rejection exactly when one of them doesn't.
- **The contradiction** in a rejection is real, and none comes before it by day, then hoop, then
  direction. It's the first one in the referee's tally, which has each arrival that was declared or
  sent, once and in order, with its true counts.
- **The closing words** say rightly whether there was a catch, give the referee's verdict, and for
  a rejection name the contradiction's day.
- **Each yard's solution,** read by the game's own parser, is judged a win from an empty plan.
- **Changes to a plan.** A change is accepted exactly when the rules allow it. It then alters what
  it names and nothing else, and one that's refused leaves the plan as it was. A plan never has more
  deflectors than the yard gives, or one that's off the grass.
- **A sitting.** A yard becomes won exactly when it's played with a throw and the verdict is a win,
  and it stays won. Only an accepted change alters a plan, and only the current yard's. A line that
  isn't understood changes nothing.

## What's checked when a yard is made
Its thrower and hoops stand on their own squares, and no two hoops share a letter. The proofs rely
on this. The ten yards are made when the program is built, so a picture that breaks it won't build.

## What's only tested
- Turning a picture into a yard, a typed line into a command, and a day into its name.
- The rest of the reply to `play`, and putting it together: the pictures, the diary, the wording of
  the tally as a list of arrivals, the explanation of a contradiction, and the count of balls that
  were never thrown. Plans in thousands of random yards are typed into the game, and each of these
  is compared with what a separate model says.
- That the rules in the claims are the intended ones. Every move and the whole verdict are compared
  with that model on 10,000 random yards, with the player's deflectors among them.
- That a win is always a catch of the thrown ball, however many hoops later, and never of one from
  nowhere.
- That typing what `solution` prints wins, whatever was tried before.
- That the first five yards have just one answer without a knock, and the last five have none.
- The other replies, moving between yards, and reading and printing lines, on examples.
