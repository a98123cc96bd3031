=== run
CATCH IT LAST TUESDAY
Get the ball to the catcher, in a history that agrees with itself.
Type help for the commands, and rules for the laws of time travel.

Yard 1 of 10: Last Tuesday
Your friend came round for a game of catch last Tuesday, and you were out.
Luckily, there's a hoop. To see what goes wrong, type throw 12 east, and then
play.

     a b c d e f g     T  you, who can throw on Fri 12, Sat 13 or Sun 14
  1  . . . . . . .     C  the catcher, who is only here on Tue 9
  2  . . . . . . .     X  a hoop, 7 days back
  3  . T . X . C .
  4  . . . . . . .
  5  . . . . . . .

Throw:      not chosen
Declared:   nothing

>>> yard 5
Yard 5 of 10: The grandfather paradox
Copies that meet knock each other aside: each turns to its own right. A ball
that knocks its younger self away from the hoop can never have come back to do
it.

     a b c d e f g     T  you, who can throw on Fri 12, Sat 13 or Sun 14
  1  . . / . . . .     C  the catcher, who is only here on Tue 9
  2  . ~ X . . . .     X  a hoop, 6 days back
  3  T . / . . . .     Y  a hoop, 9 days back
  4  . . Y ~ . . .     /\ deflectors
  5  . ~ C ~ . . .     ~  water

Throw:      not chosen
Deflectors: 2 in hand
Declared:   nothing

>>> place d1 \
     a b c d e f g     T  you, who can throw on Fri 12, Sat 13 or Sun 14
  1  . . / \ . . .     C  the catcher, who is only here on Tue 9
  2  . ~ X . . . .     X  a hoop, 6 days back
  3  T . / . . . .     Y  a hoop, 9 days back
  4  . . Y ~ . . .     /\ deflectors
  5  . ~ C ~ . . .     ~  water

Throw:      not chosen
Deflectors: d1 \, 1 in hand
Declared:   nothing

>>> place d3 /
     a b c d e f g     T  you, who can throw on Fri 12, Sat 13 or Sun 14
  1  . . / \ . . .     C  the catcher, who is only here on Tue 9
  2  . ~ X . . . .     X  a hoop, 6 days back
  3  T . / / . . .     Y  a hoop, 9 days back
  4  . . Y ~ . . .     /\ deflectors
  5  . ~ C ~ . . .     ~  water

Throw:      not chosen
Deflectors: d1 \, d3 /, 0 in hand
Declared:   nothing

>>> throw 14 e
Throw:      Sun 14, east
Deflectors: d1 \, d3 /, 0 in hand
Declared:   nothing

>>> declare 11 X n
Throw:      Sun 14, east
Deflectors: d1 \, d3 /, 0 in hand
Declared:   Thu 11, hoop X heading north

>>> declare 8 Y s
Throw:      Sun 14, east
Deflectors: d1 \, d3 /, 0 in hand
Declared:   Mon 8, hoop Y heading south
            Thu 11, hoop X heading north

>>> play
Mon 8           Tue 9           Thu 11          Fri 12          Sat 13
. . / \ . . .   . . / \ . . .   . . / \ . . .   . . > \ . . .   . . / v . . .
. ~ X . . . .   . ~ X . . . .   . ~ ^ . . . .   . ~ X . . . .   . ~ X . . . .
T . / / . . .   T . / / . . .   T . / / . . .   T . / / . . .   T . / / . . .
. . v ~ . . .   . . Y ~ . . .   . . Y ~ . . .   . . Y ~ . . .   . . Y ~ . . .
. ~ C ~ . . .   . ~ @ ~ . . .   . ~ C ~ . . .   . ~ C ~ . . .   . ~ C ~ . . .

Sun 14          Mon 15          Tue 16          Wed 17          Thu 18
. . / \ . . .   . . / \ . . .   . . / \ . . .   . . / \ . . .   . . / \ . . .
. ~ X v . . .   . ~ X . . . .   . ~ X . . . .   . ~ X . . . .   . ~ X ^ . . .
> . / / . . .   T > / < . . .   T . * / . . .   T < / ^ . . .   o . / / . . .
. . Y ~ . . .   . . Y ~ . . .   . . Y ~ . . .   . . Y ~ . . .   . . Y ~ . . .
. ~ C ~ . . .   . ~ C ~ . . .   . ~ C ~ . . .   . ~ C ~ . . .   . ~ C ~ . . .

Fri 19          Sat 20          Sun 21
. . / < . . .   . . v \ . . .   . . / \ . . .
. ~ X . . . .   . ~ X . . . .   . ~ o . . . .
T . / / . . .   T . / / . . .   T . / / . . .
. . Y ~ . . .   . . Y ~ . . .   . . Y ~ . . .
. ~ C ~ . . .   . ~ C ~ . . .   . ~ C ~ . . .

^ > v < a ball   * a knock   2 two balls   o going in   @ the catch

Mon 8   Ball 2 comes out of hoop Y heading south, from the future.
Tue 9   Ball 2 is caught.
Thu 11  Ball 3 comes out of hoop X heading north, from the future.
Sun 14  Ball 1 is thrown east.
Tue 16  Ball 3 is knocked east at c3.
        Ball 1 is knocked west at c3.
Thu 18  Ball 1 hits you on the ankle, and stops.
Sun 21  Ball 3 goes into hoop X heading south, bound for Mon 15.

Arrivals from the future:
  Mon 8, hoop Y heading south: declared, but NEVER SENT
  Thu 11, hoop X heading north: declared, but NEVER SENT
  Mon 15, hoop X heading south: sent on Sun 21, but NOT DECLARED

The ball reaches the catcher.
REJECTED. The earliest contradiction is on Mon 8.
A ball comes out of hoop Y heading south, but none goes in that way on Wed 17.

>>> yard 8
Yard 8 of 10: The ball from nowhere
Every arrival has to be sent. Nobody said that it has to be thrown.

     a b c d e f g     T  you, who can throw on Fri 12, Sat 13 or Sun 14
  1  . . / X . \ .     C  the catcher, who is only here on Tue 9
  2  . . . . . . .     X  a hoop, 10 days back
  3  T . . . . / .     Y  a hoop, 8 days back
  4  . . Y . . . .     /\ deflectors
  5  . . C . . . .

Throw:      not chosen
Declared:   nothing

>>> throw 13 e
Throw:      Sat 13, east
Declared:   nothing

>>> declare 8 X e
Throw:      Sat 13, east
Declared:   Mon 8, hoop X heading east

>>> declare 8 Y s
Throw:      Sat 13, east
Declared:   Mon 8, hoop X heading east
            Mon 8, hoop Y heading south

>>> play
Mon 8           Tue 9           Wed 10          Thu 11          Fri 12
. . / > . \ .   . . / X > \ .   . . / X . v .   . . / X . \ .   . . / X . \ .
. . . . . . .   . . . . . . .   . . . . . . .   . . . . . v .   . . . . . . .
T . . . . / .   T . . . . / .   T . . . . / .   T . . . . / .   T . . . . < .
. . v . . . .   . . Y . . . .   . . Y . . . .   . . Y . . . .   . . Y . . . .
. . C . . . .   . . @ . . . .   . . C . . . .   . . C . . . .   . . C . . . .

Sat 13          Sun 14          Mon 15          Tue 16          Wed 17
. . / X . \ .   . . / X . \ .   . . / X . \ .   . . / X . \ .   . . > X . \ .
. . . . . . .   . . . . . . .   . . . . . . .   . . ^ . . . .   . . . . . . .
> . . . < / .   T > . < . / .   T . * . . / .   T . . . . / .   T . . . . / .
. . Y . . . .   . . Y . . . .   . . Y . . . .   . . o . . . .   . . Y . . . .
. . C . . . .   . . C . . . .   . . C . . . .   . . C . . . .   . . C . . . .

Thu 18
. . / o . \ .
. . . . . . .
T . . . . / .
. . Y . . . .
. . C . . . .

^ > v < a ball   * a knock   2 two balls   o going in   @ the catch

Mon 8   Ball 3 comes out of hoop X heading east, from the future.
        Ball 2 comes out of hoop Y heading south, from the future.
Tue 9   Ball 2 is caught.
Sat 13  Ball 1 is thrown east.
Mon 15  Ball 3 is knocked north at c3.
        Ball 1 is knocked south at c3.
Tue 16  Ball 1 goes into hoop Y heading south, bound for Mon 8.
Thu 18  Ball 3 goes into hoop X heading east, bound for Mon 8.

Arrivals from the future:
  Mon 8, hoop X heading east: declared, and sent on Thu 18
  Mon 8, hoop Y heading south: declared, and sent on Tue 16

The ball reaches the catcher.
YOU WIN! This history agrees with itself.
One of those balls was never thrown. It only exists because it sent itself.
Type next for the next yard.

