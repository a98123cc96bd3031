=== file ann.yards
title Short hop
. . . . . . .
. . . . . . .
. . . . . . .
. . . . . . .
T W C . . . #
hoop W -5
allow 0
throw 12 east
declare 8 W east

title There and back
. . . . . . .
. . . . . C .
T . Z . Y . .
. . . . . . .
. . . . . . .
hoop Y 1
hoop Z -12
allow 2
place f3 /
throw 14 east
declare 4 Z east
=== run ann.yards
CATCH IT LAST TUESDAY
Get the ball to the catcher, in a history that agrees with itself.
Type help for the commands, and rules for the laws of time travel.

Yard 1 of 12: Last Tuesday
Your friend came round for a game of catch last Tuesday, and you were out.
Luckily, there's a hoop. To see what goes wrong, type throw 12 east, and then
play.

     a b c d e f g     T  you, who can throw on Fri 12, Sat 13 or Sun 14
  1  . . . . . . .     C  the catcher, who is only here on Tue 9
  2  . . . . . . .     X  a hoop, 7 days back
  3  . T . X . C .
  4  . . . . . . .
  5  . . . . . . .

Throw:      not chosen
Declared:   nothing

>>> yard 11
Yard 11 of 12: Short hop

     a b c d e f g     T  you, who can throw on Fri 12, Sat 13 or Sun 14
  1  . . . . . . .     C  the catcher, who is only here on Tue 9
  2  . . . . . . .     W  a hoop, 5 days back
  3  . . . . . . .     #  a post
  4  . . . . . . .
  5  T W C . . . #

Throw:      not chosen
Declared:   nothing

>>> throw 12 east
Throw:      Fri 12, east
Declared:   nothing

>>> declare 8 W east
Throw:      Fri 12, east
Declared:   Mon 8, hoop W heading east

>>> play
Mon 8           Tue 9           Fri 12          Sat 13
. . . . . . .   . . . . . . .   . . . . . . .   . . . . . . .
. . . . . . .   . . . . . . .   . . . . . . .   . . . . . . .
. . . . . . .   . . . . . . .   . . . . . . .   . . . . . . .
. . . . . . .   . . . . . . .   . . . . . . .   . . . . . . .
T > C . . . #   T W @ . . . #   > W C . . . #   T o C . . . #

^ > v < a ball   * a knock   2 two balls   o going in   @ the catch

Mon 8   Ball 2 comes out of hoop W heading east, from the future.
Tue 9   Ball 2 is caught.
Fri 12  Ball 1 is thrown east.
Sat 13  Ball 1 goes into hoop W heading east, bound for Mon 8.

Arrivals from the future:
  Mon 8, hoop W heading east: declared, and sent on Sat 13

The ball reaches the catcher.
YOU WIN! This history agrees with itself.
Type next for the next yard.

>>> build
Draft

     a b c d e f g     T  you, who can throw on Fri 12, Sat 13 or Sun 14
  1  . . . . . . .     C  the catcher, who is only here on Tue 9
  2  . . . . . . .     W  a hoop, 5 days back
  3  . . . . . . .     #  a post
  4  . . . . . . .
  5  T W C . . . #

Throw:      Fri 12, east
Declared:   Mon 8, hoop W heading east

>>> put b5 W -6
     a b c d e f g     T  you, who can throw on Fri 12, Sat 13 or Sun 14
  1  . . . . . . .     C  the catcher, who is only here on Tue 9
  2  . . . . . . .     W  a hoop, 6 days back
  3  . . . . . . .     #  a post
  4  . . . . . . .
  5  T W C . . . #

Throw:      Fri 12, east
Declared:   Mon 8, hoop W heading east

>>> throw 13 east
Throw:      Sat 13, east
Declared:   Mon 8, hoop W heading east

>>> keep Short hop
Kept as yard 11: Short hop

>>> keep short hop
Kept as yard 13: short hop

>>> yards
   1  Last Tuesday
   2  Round the pond
   3  Too far back
   4  Twice through
   5  The grandfather paradox
   6  A glancing blow
   7  Bank shot
   8  The ball from nowhere
   9  Two-way traffic
  10  Three's a crowd
  11  Short hop
  12  There and back
  13  short hop

>>> yard 11
Yard 11 of 13: Short hop

     a b c d e f g     T  you, who can throw on Fri 12, Sat 13 or Sun 14
  1  . . . . . . .     C  the catcher, who is only here on Tue 9
  2  . . . . . . .     W  a hoop, 6 days back
  3  . . . . . . .     #  a post
  4  . . . . . . .
  5  T W C . . . #

Throw:      not chosen
Declared:   nothing

=== run ann.yards
CATCH IT LAST TUESDAY
Get the ball to the catcher, in a history that agrees with itself.
Type help for the commands, and rules for the laws of time travel.

Yard 1 of 13: Last Tuesday
Your friend came round for a game of catch last Tuesday, and you were out.
Luckily, there's a hoop. To see what goes wrong, type throw 12 east, and then
play.

     a b c d e f g     T  you, who can throw on Fri 12, Sat 13 or Sun 14
  1  . . . . . . .     C  the catcher, who is only here on Tue 9
  2  . . . . . . .     X  a hoop, 7 days back
  3  . T . X . C .
  4  . . . . . . .
  5  . . . . . . .

Throw:      not chosen
Declared:   nothing

>>> yards
>  1  Last Tuesday
   2  Round the pond
   3  Too far back
   4  Twice through
   5  The grandfather paradox
   6  A glancing blow
   7  Bank shot
   8  The ball from nowhere
   9  Two-way traffic
  10  Three's a crowd
  11  Short hop
  12  There and back
  13  short hop

>>> yard 11
Yard 11 of 13: Short hop

     a b c d e f g     T  you, who can throw on Fri 12, Sat 13 or Sun 14
  1  . . . . . . .     C  the catcher, who is only here on Tue 9
  2  . . . . . . .     W  a hoop, 6 days back
  3  . . . . . . .     #  a post
  4  . . . . . . .
  5  T W C . . . #

Throw:      not chosen
Declared:   nothing

>>> solution
  clear
  throw 13 east
  declare 8 W east
  play

>>> next
Yard 12 of 13: There and back

     a b c d e f g     T  you, who can throw on Fri 12, Sat 13 or Sun 14
  1  . . . . . . .     C  the catcher, who is only here on Tue 9
  2  . . . . . C .     Y  a hoop, 1 day forward
  3  T . Z . Y . .     Z  a hoop, 12 days back
  4  . . . . . . .
  5  . . . . . . .

Throw:      not chosen
Deflectors: 2 in hand
Declared:   nothing

>>> solution
  clear
  place f3 /
  throw 14 east
  declare 4 Z east
  play

