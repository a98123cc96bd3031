# Catch It Last Tuesday

A time travel puzzle for the terminal. Your friend was in the yard last Tuesday, and you have the
ball now. Aim it through hoops that change the day, place deflectors, and declare when its future
copies will appear. Copies that meet knock each other aside. You win if the ball is caught in a
history that agrees with itself. There are ten yards, from a single hop to a ball that nobody threw.

    stet build
    tmp/main

It reads a command from each line. Type `help` for the commands, `rules` for how the ball moves, and
`hint` or `solution` if you're stuck. This is the first yard, where X sends a ball 7 days back:

       a b c d e f g
    3  . T . X . C .

And this wins it:

    throw 12 east
    declare 7 X east
    play

`play` draws each day, tells what happened, says which arrivals were really sent, and gives the
verdict: won, missed, or rejected at its earliest contradiction.

## What's proved
- Given the days as they were played out, the verdict is a win exactly when a ball is caught, each
  declared arrival matches exactly one departure into the past in day, hoop and direction, and each
  such departure matches exactly one arrival. It's a rejection exactly when one of them doesn't.
- The contradiction in a rejection is real, and there's none on an earlier day.
- Each yard's solution, read by the game's own parser, is judged a win.
- In one day's roll, a ball is knocked exactly when it reaches the same square as another or trades
  squares with it. The other is knocked too, and two balls never merge into one. Away from
  deflectors and posts, a knocked ball turns right and any other keeps its heading.
- A ball is caught exactly when it reaches the catcher last Tuesday. A hoop takes every ball that
  reaches it, and changes only its day.
- A plan never has more deflectors than the yard gives, or one that's off the grass. A change to a
  plan that's refused leaves it as it was.

## What's only tested
- Playing out the days one after another, including when balls appear, which way is right, and how
  deflectors and posts turn a ball. Whole histories and verdicts are compared with a separate model
  on 10,000 random yards.
- That the first five yards have just one answer without a knock, and the last five have none.
- Reading commands, the pictures, the wording of the report, and keeping track of the yards won.
