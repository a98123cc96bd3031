=== file ann.yards
title Zigzag
T . . . . . .
. . X . C . .
. . \ . . . ~
. . . . . . .
# . . . . Y .
hoop X -10
hoop Y 3
allow 3
place c1 \
place e3 /
throw 12 east
declare 5 X south
=== run ann.yards
CATCH IT LAST TUESDAY
Get the ball to the catcher, in a history that agrees with itself.
Type help for the commands, and rules for the laws of time travel.

Yard 1 of 11: Last Tuesday
Your friend came round for a game of catch last Tuesday, and you were out.
Luckily, there's a hoop. To see what goes wrong, type throw 12 east, and then
play.

     a b c d e f g     T  you, who can throw on Fri 12, Sat 13 or Sun 14
  1  . . . . . . .     C  the catcher, who is only here on Tue 9
  2  . . . . . . .     X  a hoop, 7 days back
  3  . T . X . C .
  4  . . . . . . .
  5  . . . . . . .

Throw:      not chosen
Declared:   nothing

>>> yard 11
Yard 11 of 11: Zigzag

     a b c d e f g     T  you, who can throw on Fri 12, Sat 13 or Sun 14
  1  T . . . . . .     C  the catcher, who is only here on Tue 9
  2  . . X . C . .     X  a hoop, 10 days back
  3  . . \ . . . ~     Y  a hoop, 3 days forward
  4  . . . . . . .     /\ deflectors
  5  # . . . . Y .     #  a post
                       ~  water

Throw:      not chosen
Deflectors: 3 in hand
Declared:   nothing

>>> place c1 \
     a b c d e f g     T  you, who can throw on Fri 12, Sat 13 or Sun 14
  1  T . \ . . . .     C  the catcher, who is only here on Tue 9
  2  . . X . C . .     X  a hoop, 10 days back
  3  . . \ . . . ~     Y  a hoop, 3 days forward
  4  . . . . . . .     /\ deflectors
  5  # . . . . Y .     #  a post
                       ~  water

Throw:      not chosen
Deflectors: c1 \, 2 in hand
Declared:   nothing

>>> place e3 /
     a b c d e f g     T  you, who can throw on Fri 12, Sat 13 or Sun 14
  1  T . \ . . . .     C  the catcher, who is only here on Tue 9
  2  . . X . C . .     X  a hoop, 10 days back
  3  . . \ . / . ~     Y  a hoop, 3 days forward
  4  . . . . . . .     /\ deflectors
  5  # . . . . Y .     #  a post
                       ~  water

Throw:      not chosen
Deflectors: c1 \, e3 /, 1 in hand
Declared:   nothing

>>> throw 12 east
Throw:      Fri 12, east
Deflectors: c1 \, e3 /, 1 in hand
Declared:   nothing

>>> declare 5 X south
Throw:      Fri 12, east
Deflectors: c1 \, e3 /, 1 in hand
Declared:   Fri 5, hoop X heading south

>>> play
Fri 5           Sat 6           Sun 7           Mon 8           Tue 9
T . \ . . . .   T . \ . . . .   T . \ . . . .   T . \ . . . .   T . \ . . . .
. . v . C . .   . . X . C . .   . . X . C . .   . . X . C . .   . . X . @ . .
. . \ . / . ~   . . > . / . ~   . . \ > / . ~   . . \ . ^ . ~   . . \ . / . ~
. . . . . . .   . . . . . . .   . . . . . . .   . . . . . . .   . . . . . . .
# . . . . Y .   # . . . . Y .   # . . . . Y .   # . . . . Y .   # . . . . Y .

Fri 12          Sat 13          Sun 14          Mon 15
> . \ . . . .   T > \ . . . .   T . v . . . .   T . \ . . . .
. . X . C . .   . . X . C . .   . . X . C . .   . . o . C . .
. . \ . / . ~   . . \ . / . ~   . . \ . / . ~   . . \ . / . ~
. . . . . . .   . . . . . . .   . . . . . . .   . . . . . . .
# . . . . Y .   # . . . . Y .   # . . . . Y .   # . . . . Y .

^ > v < a ball   * a knock   2 two balls   o going in   @ the catch

Fri 5   Ball 2 comes out of hoop X heading south, from the future.
Tue 9   Ball 2 is caught.
Fri 12  Ball 1 is thrown east.
Mon 15  Ball 1 goes into hoop X heading south, bound for Fri 5.

Arrivals from the future:
  Fri 5, hoop X heading south: declared, and sent on Mon 15

The ball reaches the catcher.
YOU WIN! This history agrees with itself.
Type yards to see which are left.

>>> mirror Zigzag
Kept as yard 11: Zigzag

>>> look
Yard 11 of 11: Zigzag

     a b c d e f g     T  you, who can throw on Fri 12, Sat 13 or Sun 14
  1  . . . . . . T     C  the catcher, who is only here on Tue 9
  2  . . C . X . .     X  a hoop, 10 days back
  3  ~ . . . / . .     Y  a hoop, 3 days forward
  4  . . . . . . .     /\ deflectors
  5  . Y . . . . #     #  a post
                       ~  water

Throw:      not chosen
Deflectors: 3 in hand
Declared:   nothing

>>> yards
   1  Last Tuesday
   2  Round the pond
   3  Too far back
   4  Twice through
   5  The grandfather paradox
   6  A glancing blow
   7  Bank shot
   8  The ball from nowhere
   9  Two-way traffic
  10  Three's a crowd
> 11  Zigzag

=== run ann.yards
CATCH IT LAST TUESDAY
Get the ball to the catcher, in a history that agrees with itself.
Type help for the commands, and rules for the laws of time travel.

Yard 1 of 11: Last Tuesday
Your friend came round for a game of catch last Tuesday, and you were out.
Luckily, there's a hoop. To see what goes wrong, type throw 12 east, and then
play.

     a b c d e f g     T  you, who can throw on Fri 12, Sat 13 or Sun 14
  1  . . . . . . .     C  the catcher, who is only here on Tue 9
  2  . . . . . . .     X  a hoop, 7 days back
  3  . T . X . C .
  4  . . . . . . .
  5  . . . . . . .

Throw:      not chosen
Declared:   nothing

>>> yard 11
Yard 11 of 11: Zigzag

     a b c d e f g     T  you, who can throw on Fri 12, Sat 13 or Sun 14
  1  . . . . . . T     C  the catcher, who is only here on Tue 9
  2  . . C . X . .     X  a hoop, 10 days back
  3  ~ . . . / . .     Y  a hoop, 3 days forward
  4  . . . . . . .     /\ deflectors
  5  . Y . . . . #     #  a post
                       ~  water

Throw:      not chosen
Deflectors: 3 in hand
Declared:   nothing

>>> hint
Hint 1 of 1: Throw west on Fri 12.

>>> solution
  clear
  place c3 \
  place e1 /
  throw 12 west
  declare 5 X south
  play

>>> yard 4
Yard 4 of 11: Twice through
One trip isn't enough. The post sends a ball straight back the way it came.

     a b c d e f g     T  you, who can throw on Fri 12, Sat 13 or Sun 14
  1  . . . . . . .     C  the catcher, who is only here on Tue 9
  2  . . . . ~ ~ .     X  a hoop, 8 days back
  3  # . X . C . .     #  a post
  4  . . . . . . .     ~  water
  5  . . . . . . T

Throw:      not chosen
Deflectors: 1 in hand
Declared:   nothing

>>> mirror Twice through
Kept as yard 12: Twice through

>>> yard 12
Yard 12 of 12: Twice through

     a b c d e f g     T  you, who can throw on Fri 12, Sat 13 or Sun 14
  1  . . . . . . .     C  the catcher, who is only here on Tue 9
  2  . ~ ~ . . . .     X  a hoop, 8 days back
  3  . . C . X . #     #  a post
  4  . . . . . . .     ~  water
  5  T . . . . . .

Throw:      not chosen
Deflectors: 1 in hand
Declared:   nothing

>>> solution
  clear
  place a3 /
  throw 13 north
  declare 7 X west
  declare 11 X east
  play

>>> yards
   1  Last Tuesday
   2  Round the pond
   3  Too far back
   4  Twice through
   5  The grandfather paradox
   6  A glancing blow
   7  Bank shot
   8  The ball from nowhere
   9  Two-way traffic
  10  Three's a crowd
  11  Zigzag
> 12  Twice through

