=== run
CATCH IT LAST TUESDAY
Get the ball to the catcher, in a history that agrees with itself.
Type help for the commands, and rules for the laws of time travel.

Yard 1 of 10: Last Tuesday
Your friend came round for a game of catch last Tuesday, and you were out.
Luckily, there's a hoop. To see what goes wrong, type throw 12 east, and then
play.

     a b c d e f g     T  you, who can throw on Fri 12, Sat 13 or Sun 14
  1  . . . . . . .     C  the catcher, who is only here on Tue 9
  2  . . . . . . .     X  a hoop, 7 days back
  3  . T . X . C .
  4  . . . . . . .
  5  . . . . . . .

Throw:      not chosen
Declared:   nothing

>>> yard 4
Yard 4 of 10: Twice through
One trip isn't enough. The post sends a ball straight back the way it came.

     a b c d e f g     T  you, who can throw on Fri 12, Sat 13 or Sun 14
  1  . . . . . . .     C  the catcher, who is only here on Tue 9
  2  . . . . ~ ~ .     X  a hoop, 8 days back
  3  # . X . C . .     #  a post
  4  . . . . . . .     ~  water
  5  . . . . . . T

Throw:      not chosen
Deflectors: 1 in hand
Declared:   nothing

>>> throw 12 west
Throw:      Fri 12, west
Deflectors: 1 in hand
Declared:   nothing

>>> declare 1 X west
Throw:      Fri 12, west
Deflectors: 1 in hand
Declared:   Mon 1, hoop X heading west

>>> play
Mon 1           Tue 2           Wed 3           Thu 4           Fri 5
. . . . . . .   . . . . . . .   . . . . . . .   . . . . . . .   . . . . . . .
. . . . ~ ~ .   . . . . ~ ~ .   . . . . ~ ~ .   . . . . ~ ~ .   . . . . ~ ~ .
# . < . C . .   # < X . C . .   > . X . C . .   # > X . C . .   # . o . C . .
. . . . . . .   . . . . . . .   . . . . . . .   . . . . . . .   . . . . . . .
. . . . . . T   . . . . . . T   . . . . . . T   . . . . . . T   . . . . . . T

Fri 12          Sat 13          Sun 14          Mon 15          Tue 16
. . . . . . .   . . . . . . .   . . . . . . .   . . . . . . .   . . . . . . .
. . . . ~ ~ .   . . . . ~ ~ .   . . . . ~ ~ .   . . . . ~ ~ .   . . . . ~ ~ .
# . X . C . .   # . X . C . .   # . X . C . .   # . X . C . .   # . X . C . .
. . . . . . .   . . . . . . .   . . . . . . .   . . . . . . .   . . . . . . .
. . . . . . <   . . . . . < T   . . . . < . T   . . . < . . T   . . < . . . T

Wed 17          Thu 18          Fri 19
. . . . . . .   . . . . . . .   . . . . . . .
. . . . ~ ~ .   . . . . ~ ~ .   . . . . ~ ~ .
# . X . C . .   # . X . C . .   # . X . C . .
. . . . . . .   . . . . . . .   . . . . . . .
. < . . . . T   < . . . . . T   . . . . . . T

^ > v < a ball   * a knock   2 two balls   o going in   @ the catch

Mon 1   Ball 2 comes out of hoop X heading west, from the future.
Fri 5   Ball 2 goes into hoop X heading east, bound for Thu 28 January.
Fri 12  Ball 1 is thrown west.
Fri 19  Ball 1 rolls west out of the yard from a5.

Arrivals from the future:
  Thu 28 January, hoop X heading east: sent on Fri 5, but NOT DECLARED
  Mon 1, hoop X heading west: declared, but NEVER SENT

No ball reaches the catcher.
REJECTED. The earliest contradiction is on Thu 28 January.
No ball comes out of hoop X heading east, but one goes in that way on Fri 5.
That's before day 1, so it can't be declared.

>>> yard 10
Yard 10 of 10: Three's a crowd
One ball, one hoop, three trips. The catcher is so near, and so long ago.

     a b c d e f g     T  you, who can throw on Fri 12, Sat 13 or Sun 14
  1  ~ ~ . . . . .     C  the catcher, who is only here on Tue 9
  2  . . / . . . .     X  a hoop, 6 days back
  3  . . \ X / T .     /\ deflectors
  4  . . . \ C . .     ~  water
  5  ~ . . . . . ~

Throw:      not chosen
Deflectors: 2 in hand
Declared:   nothing

>>> place e2 \
     a b c d e f g     T  you, who can throw on Fri 12, Sat 13 or Sun 14
  1  ~ ~ . . . . .     C  the catcher, who is only here on Tue 9
  2  . . / . \ . .     X  a hoop, 6 days back
  3  . . \ X / T .     /\ deflectors
  4  . . . \ C . .     ~  water
  5  ~ . . . . . ~

Throw:      not chosen
Deflectors: e2 \, 1 in hand
Declared:   nothing

>>> place f4 /
     a b c d e f g     T  you, who can throw on Fri 12, Sat 13 or Sun 14
  1  ~ ~ . . . . .     C  the catcher, who is only here on Tue 9
  2  . . / . \ . .     X  a hoop, 6 days back
  3  . . \ X / T .     /\ deflectors
  4  . . . \ C / .     ~  water
  5  ~ . . . . . ~

Throw:      not chosen
Deflectors: e2 \, f4 /, 0 in hand
Declared:   nothing

>>> throw 13 s
Throw:      Sat 13, south
Deflectors: e2 \, f4 /, 0 in hand
Declared:   nothing

>>> declare 11 X n
Throw:      Sat 13, south
Deflectors: e2 \, f4 /, 0 in hand
Declared:   Thu 11, hoop X heading north

>>> declare 9 X w
Throw:      Sat 13, south
Deflectors: e2 \, f4 /, 0 in hand
Declared:   Tue 9, hoop X heading west
            Thu 11, hoop X heading north

>>> declare 7 X s
Throw:      Sat 13, south
Deflectors: e2 \, f4 /, 0 in hand
Declared:   Sun 7, hoop X heading south
            Tue 9, hoop X heading west
            Thu 11, hoop X heading north

>>> declare 23 X w
Throw:      Sat 13, south
Deflectors: e2 \, f4 /, 0 in hand
Declared:   Sun 7, hoop X heading south
            Tue 9, hoop X heading west
            Thu 11, hoop X heading north
            Tue 23, hoop X heading west

>>> play
Sun 7           Mon 8           Tue 9           Wed 10          Thu 11
~ ~ . . . . .   ~ ~ . . . . .   ~ ~ . . . . .   ~ ~ . . . . .   ~ ~ . . . . .
. . / . \ . .   . . / . \ . .   . . / . \ . .   . . / . \ . .   . . > . \ . .
. . \ v / T .   . . \ X / T .   . . \ < / T .   . . ^ X / T .   . . \ ^ / T .
. . . \ C / .   . . . > C / .   . . . \ @ / .   . . . \ C / .   . . . \ C / .
~ . . . . . ~   ~ . . . . . ~   ~ . . . . . ~   ~ . . . . . ~   ~ . . . . . ~

Fri 12          Sat 13          Sun 14          Mon 15          Tue 16
~ ~ . . . . .   ~ ~ . . . . .   ~ ~ . . . . .   ~ ~ . . . . .   ~ ~ . . . . .
. . / * \ . .   . . / . v . .   . . / . \ . .   . . / . \ . .   . . / . \ . .
. . \ X / T .   . . \ o / v .   . . \ X < T .   . . \ o / T .   . . \ X / T .
. . . \ C / .   . . . \ C / .   . . . \ C < .   . . . \ < / .   . . . ^ C / .
~ . . . . . ~   ~ . . . . . ~   ~ . . . . . ~   ~ . . . . . ~   ~ . . . . . ~

Wed 17          Tue 23          Wed 24          Thu 25          Fri 26
~ ~ . . . . .   ~ ~ . . . . .   ~ ~ . . . . .   ~ ~ . . . . .   ~ ~ . . . . .
. . / . \ . .   . . / . \ . .   . . / . \ . .   . . > . \ . .   . . / > \ . .
. . \ o / T .   . . \ < / T .   . . ^ X / T .   . . \ X / T .   . . \ X / T .
. . . \ C / .   . . . \ C / .   . . . \ C / .   . . . \ C / .   . . . \ C / .
~ . . . . . ~   ~ . . . . . ~   ~ . . . . . ~   ~ . . . . . ~   ~ . . . . . ~

Sat 27          Sun 28
~ ~ . . . . .   ~ ~ . . . . .
. . / . v . .   . . / . \ . .
. . \ X / T .   . . \ X < T .
. . . \ C / .   . . . \ C / .
~ . . . . . ~   ~ . . . . . ~

^ > v < a ball   * a knock   2 two balls   o going in   @ the catch

Sun 7   Ball 4 comes out of hoop X heading south, from the future.
Tue 9   Ball 4 is caught.
        Ball 3 comes out of hoop X heading west, from the future.
Thu 11  Ball 2 comes out of hoop X heading north, from the future.
Fri 12  Ball 3 is knocked south at d2.
        Ball 2 is knocked east at d2.
Sat 13  Ball 3 goes into hoop X heading south, bound for Sun 7.
        Ball 1 is thrown south.
Mon 15  Ball 2 goes into hoop X heading west, bound for Tue 9.
        Ball 1 rolls over the catcher's square, but it isn't last Tuesday.
Wed 17  Ball 1 goes into hoop X heading north, bound for Thu 11.
Tue 23  Ball 5 comes out of hoop X heading west, from the future.

Arrivals from the future:
  Sun 7, hoop X heading south: declared, and sent on Sat 13
  Tue 9, hoop X heading west: declared, and sent on Mon 15
  Thu 11, hoop X heading north: declared, and sent on Wed 17
  Tue 23, hoop X heading west: declared, but NEVER SENT

The ball reaches the catcher.
REJECTED. The earliest contradiction is on Tue 23.
A ball comes out of hoop X heading west, but it would have to go in on Mon 1
March.
That's after day 28, when any ball that's still rolling is lost.

