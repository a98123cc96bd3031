=== run
CATCH IT LAST TUESDAY
Get the ball to the catcher, in a history that agrees with itself.
Type help for the commands, and rules for the laws of time travel.

Yard 1 of 10: Last Tuesday
Your friend came round for a game of catch last Tuesday, and you were out.
Luckily, there's a hoop. To see what goes wrong, type throw 12 east, and then
play.

     a b c d e f g     T  you, who can throw on Fri 12, Sat 13 or Sun 14
  1  . . . . . . .     C  the catcher, who is only here on Tue 9
  2  . . . . . . .     X  a hoop, 7 days back
  3  . T . X . C .
  4  . . . . . . .
  5  . . . . . . .

Throw:      not chosen
Declared:   nothing

>>> yard 3
Yard 3 of 10: Too far back
One hoop overshoots, and the other goes the wrong way. A ball that's sent
forward comes out by itself, so you needn't declare it.

     a b c d e f g     T  you, who can throw on Fri 12, Sat 13 or Sun 14
  1  . . T . Y . .     C  the catcher, who is only here on Tue 9
  2  . . . . . . .     X  a hoop, 14 days back
  3  . ~ ~ . . X .     Y  a hoop, 2 days forward
  4  . ~ ~ . . . .     ~  water
  5  . . . C . . .

Throw:      not chosen
Deflectors: 2 in hand
Declared:   nothing

>>> place b3 /
A deflector can only stand on empty grass.

>>> place f1 /
     a b c d e f g     T  you, who can throw on Fri 12, Sat 13 or Sun 14
  1  . . T . Y / .     C  the catcher, who is only here on Tue 9
  2  . . . . . . .     X  a hoop, 14 days back
  3  . ~ ~ . . X .     Y  a hoop, 2 days forward
  4  . ~ ~ . . . .     /\ deflectors
  5  . . . C . . .     ~  water

Throw:      not chosen
Deflectors: f1 /, 1 in hand
Declared:   nothing

>>> place a5 /
     a b c d e f g     T  you, who can throw on Fri 12, Sat 13 or Sun 14
  1  . . T . Y / .     C  the catcher, who is only here on Tue 9
  2  . . . . . . .     X  a hoop, 14 days back
  3  . ~ ~ . . X .     Y  a hoop, 2 days forward
  4  . ~ ~ . . . .     /\ deflectors
  5  / . . C . . .     ~  water

Throw:      not chosen
Deflectors: a5 /, f1 /, 0 in hand
Declared:   nothing

>>> place f5 /
You have no deflector to place.

>>> place f1 \
     a b c d e f g     T  you, who can throw on Fri 12, Sat 13 or Sun 14
  1  . . T . Y \ .     C  the catcher, who is only here on Tue 9
  2  . . . . . . .     X  a hoop, 14 days back
  3  . ~ ~ . . X .     Y  a hoop, 2 days forward
  4  . ~ ~ . . . .     /\ deflectors
  5  / . . C . . .     ~  water

Throw:      not chosen
Deflectors: a5 /, f1 \, 0 in hand
Declared:   nothing

>>> remove f5
None of your deflectors is there.

>>> remove a5
     a b c d e f g     T  you, who can throw on Fri 12, Sat 13 or Sun 14
  1  . . T . Y \ .     C  the catcher, who is only here on Tue 9
  2  . . . . . . .     X  a hoop, 14 days back
  3  . ~ ~ . . X .     Y  a hoop, 2 days forward
  4  . ~ ~ . . . .     /\ deflectors
  5  . . . C . . .     ~  water

Throw:      not chosen
Deflectors: f1 \, 1 in hand
Declared:   nothing

>>> place f5 /
     a b c d e f g     T  you, who can throw on Fri 12, Sat 13 or Sun 14
  1  . . T . Y \ .     C  the catcher, who is only here on Tue 9
  2  . . . . . . .     X  a hoop, 14 days back
  3  . ~ ~ . . X .     Y  a hoop, 2 days forward
  4  . ~ ~ . . . .     /\ deflectors
  5  . . . C . / .     ~  water

Throw:      not chosen
Deflectors: f1 \, f5 /, 0 in hand
Declared:   nothing

>>> declare 5 Z s
This yard has no such hoop.

>>> declare 16 Y e
That hoop sends balls forward, and they come out by themselves.

>>> retract 5 X s
You haven't declared that arrival.

>>> declare 5 X s
Throw:      not chosen
Deflectors: f1 \, f5 /, 0 in hand
Declared:   Fri 5, hoop X heading south

>>> declare 5 X south
You've already declared that arrival.

>>> throw 12 e
Throw:      Fri 12, east
Deflectors: f1 \, f5 /, 0 in hand
Declared:   Fri 5, hoop X heading south

>>> play
Fri 5           Sat 6           Sun 7           Mon 8           Tue 9
. . T . Y \ .   . . T . Y \ .   . . T . Y \ .   . . T . Y \ .   . . T . Y \ .
. . . . . . .   . . . . . . .   . . . . . . .   . . . . . . .   . . . . . . .
. ~ ~ . . v .   . ~ ~ . . X .   . ~ ~ . . X .   . ~ ~ . . X .   . ~ ~ . . X .
. ~ ~ . . . .   . ~ ~ . . v .   . ~ ~ . . . .   . ~ ~ . . . .   . ~ ~ . . . .
. . . C . / .   . . . C . / .   . . . C . < .   . . . C < / .   . . . @ . / .

Fri 12          Sat 13          Sun 14          Tue 16          Wed 17
. . > . Y \ .   . . T > Y \ .   . . T . o \ .   . . T . > \ .   . . T . Y v .
. . . . . . .   . . . . . . .   . . . . . . .   . . . . . . .   . . . . . . .
. ~ ~ . . X .   . ~ ~ . . X .   . ~ ~ . . X .   . ~ ~ . . X .   . ~ ~ . . X .
. ~ ~ . . . .   . ~ ~ . . . .   . ~ ~ . . . .   . ~ ~ . . . .   . ~ ~ . . . .
. . . C . / .   . . . C . / .   . . . C . / .   . . . C . / .   . . . C . / .

Thu 18          Fri 19
. . T . Y \ .   . . T . Y \ .
. . . . . v .   . . . . . . .
. ~ ~ . . X .   . ~ ~ . . o .
. ~ ~ . . . .   . ~ ~ . . . .
. . . C . / .   . . . C . / .

^ > v < a ball   * a knock   2 two balls   o going in   @ the catch

Fri 5   Ball 3 comes out of hoop X heading south, from the future.
Tue 9   Ball 3 is caught.
Fri 12  Ball 1 is thrown east.
Sun 14  Ball 1 goes into hoop Y heading east, bound for Tue 16.
Tue 16  Ball 2 comes out of hoop Y heading east, from the past.
Fri 19  Ball 2 goes into hoop X heading south, bound for Fri 5.

Arrivals from the future:
  Fri 5, hoop X heading south: declared, and sent on Fri 19

The ball reaches the catcher.
YOU WIN! This history agrees with itself.
Type next for the next yard.

