=== run
CATCH IT LAST TUESDAY
Get the ball to the catcher, in a history that agrees with itself.
Type help for the commands, and rules for the laws of time travel.

Yard 1 of 10: Last Tuesday
Your friend came round for a game of catch last Tuesday, and you were out.
Luckily, there's a hoop. To see what goes wrong, type throw 12 east, and then
play.

     a b c d e f g     T  you, who can throw on Fri 12, Sat 13 or Sun 14
  1  . . . . . . .     C  the catcher, who is only here on Tue 9
  2  . . . . . . .     X  a hoop, 7 days back
  3  . T . X . C .
  4  . . . . . . .
  5  . . . . . . .

Throw:      not chosen
Declared:   nothing

>>> yard 2
Yard 2 of 10: Round the pond
The ball can't swim. You have one deflector, and place c4 / would set it on
c4.

     a b c d e f g     T  you, who can throw on Fri 12, Sat 13 or Sun 14
  1  . . . . . C .     C  the catcher, who is only here on Tue 9
  2  . . ~ ~ . . .     X  a hoop, 12 days back
  3  . . ~ ~ . . .     ~  water
  4  T . X . . . .
  5  . . . . . . .

Throw:      not chosen
Deflectors: 1 in hand
Declared:   nothing

>>> mirror   Round the Other Side 
Kept as yard 11: Round the Other Side

>>> yards
   1  Last Tuesday
>  2  Round the pond
   3  Too far back
   4  Twice through
   5  The grandfather paradox
   6  A glancing blow
   7  Bank shot
   8  The ball from nowhere
   9  Two-way traffic
  10  Three's a crowd
  11  Round the Other Side

>>> yard 11
Yard 11 of 11: Round the Other Side

     a b c d e f g     T  you, who can throw on Fri 12, Sat 13 or Sun 14
  1  . C . . . . .     C  the catcher, who is only here on Tue 9
  2  . . . ~ ~ . .     X  a hoop, 12 days back
  3  . . . ~ ~ . .     ~  water
  4  . . . . X . T
  5  . . . . . . .

Throw:      not chosen
Deflectors: 1 in hand
Declared:   nothing

>>> hint
Hint 1 of 1: Throw west on Sat 13.

>>> solution
  clear
  place b4 \
  throw 13 west
  declare 3 X west
  play

>>> place b4 \
     a b c d e f g     T  you, who can throw on Fri 12, Sat 13 or Sun 14
  1  . C . . . . .     C  the catcher, who is only here on Tue 9
  2  . . . ~ ~ . .     X  a hoop, 12 days back
  3  . . . ~ ~ . .     /\ deflectors
  4  . \ . . X . T     ~  water
  5  . . . . . . .

Throw:      not chosen
Deflectors: b4 \, 0 in hand
Declared:   nothing

>>> throw 13 west
Throw:      Sat 13, west
Deflectors: b4 \, 0 in hand
Declared:   nothing

>>> declare 3 X west
Throw:      Sat 13, west
Deflectors: b4 \, 0 in hand
Declared:   Wed 3, hoop X heading west

>>> play
Wed 3           Thu 4           Fri 5           Sat 6           Sun 7
. C . . . . .   . C . . . . .   . C . . . . .   . C . . . . .   . C . . . . .
. . . ~ ~ . .   . . . ~ ~ . .   . . . ~ ~ . .   . . . ~ ~ . .   . . . ~ ~ . .
. . . ~ ~ . .   . . . ~ ~ . .   . . . ~ ~ . .   . . . ~ ~ . .   . ^ . ~ ~ . .
. \ . . < . T   . \ . < X . T   . \ < . X . T   . ^ . . X . T   . \ . . X . T
. . . . . . .   . . . . . . .   . . . . . . .   . . . . . . .   . . . . . . .

Mon 8           Tue 9           Sat 13          Sun 14          Mon 15
. C . . . . .   . @ . . . . .   . C . . . . .   . C . . . . .   . C . . . . .
. ^ . ~ ~ . .   . . . ~ ~ . .   . . . ~ ~ . .   . . . ~ ~ . .   . . . ~ ~ . .
. . . ~ ~ . .   . . . ~ ~ . .   . . . ~ ~ . .   . . . ~ ~ . .   . . . ~ ~ . .
. \ . . X . T   . \ . . X . T   . \ . . X . <   . \ . . X < T   . \ . . o . T
. . . . . . .   . . . . . . .   . . . . . . .   . . . . . . .   . . . . . . .

^ > v < a ball   * a knock   2 two balls   o going in   @ the catch

Wed 3   Ball 2 comes out of hoop X heading west, from the future.
Tue 9   Ball 2 is caught.
Sat 13  Ball 1 is thrown west.
Mon 15  Ball 1 goes into hoop X heading west, bound for Wed 3.

Arrivals from the future:
  Wed 3, hoop X heading west: declared, and sent on Mon 15

The ball reaches the catcher.
YOU WIN! This history agrees with itself.
Type yards to see which are left.

