=== file ann.yards

TITLE  There and back 
. . . . . . .
.  .  .  .  .  C  .
T . Z . Y . .

. . . . . . .
. . . . . . .
hoop z -12
HOOP Y 1
Allow 2
declare 4 z e
THROW 14 E
place F3 /
=== run ann.yards
CATCH IT LAST TUESDAY
Get the ball to the catcher, in a history that agrees with itself.
Type help for the commands, and rules for the laws of time travel.

Yard 1 of 11: Last Tuesday
Your friend came round for a game of catch last Tuesday, and you were out.
Luckily, there's a hoop. To see what goes wrong, type throw 12 east, and then
play.

     a b c d e f g     T  you, who can throw on Fri 12, Sat 13 or Sun 14
  1  . . . . . . .     C  the catcher, who is only here on Tue 9
  2  . . . . . . .     X  a hoop, 7 days back
  3  . T . X . C .
  4  . . . . . . .
  5  . . . . . . .

Throw:      not chosen
Declared:   nothing

>>> yard 11
Yard 11 of 11: There and back

     a b c d e f g     T  you, who can throw on Fri 12, Sat 13 or Sun 14
  1  . . . . . . .     C  the catcher, who is only here on Tue 9
  2  . . . . . C .     Y  a hoop, 1 day forward
  3  T . Z . Y . .     Z  a hoop, 12 days back
  4  . . . . . . .
  5  . . . . . . .

Throw:      not chosen
Deflectors: 2 in hand
Declared:   nothing

>>> mirror There and back
Kept as yard 11: There and back

>>> mirror There and back
Kept as yard 11: There and back

>>> mirror There and back
Kept as yard 11: There and back

>>> solution
  clear
  place b3 \
  throw 14 west
  declare 4 Z west
  play

>>> yard 1
Yard 1 of 11: Last Tuesday
Your friend came round for a game of catch last Tuesday, and you were out.
Luckily, there's a hoop. To see what goes wrong, type throw 12 east, and then
play.

     a b c d e f g     T  you, who can throw on Fri 12, Sat 13 or Sun 14
  1  . . . . . . .     C  the catcher, who is only here on Tue 9
  2  . . . . . . .     X  a hoop, 7 days back
  3  . T . X . C .
  4  . . . . . . .
  5  . . . . . . .

Throw:      not chosen
Declared:   nothing

>>> build
Draft

     a b c d e f g     T  you, who can throw on Fri 12, Sat 13 or Sun 14
  1  . . . . . . .     C  the catcher, who is only here on Tue 9
  2  . . . . . . .     X  a hoop, 7 days back
  3  . T . X . C .
  4  . . . . . . .
  5  . . . . . . .

Throw:      not chosen
Declared:   nothing

>>> throw 12 east
Throw:      Fri 12, east
Declared:   nothing

>>> declare 7 X east
Throw:      Fri 12, east
Declared:   Sun 7, hoop X heading east

>>> keep Mine
Kept as yard 12: Mine

>>> keep Mine
Kept as yard 12: Mine

>>> put a1 #
     a b c d e f g     T  you, who can throw on Fri 12, Sat 13 or Sun 14
  1  # . . . . . .     C  the catcher, who is only here on Tue 9
  2  . . . . . . .     X  a hoop, 7 days back
  3  . T . X . C .     #  a post
  4  . . . . . . .
  5  . . . . . . .

Throw:      Fri 12, east
Declared:   Sun 7, hoop X heading east

>>> keep Mine
Kept as yard 12: Mine

>>> yards
   1  Last Tuesday
   2  Round the pond
   3  Too far back
   4  Twice through
   5  The grandfather paradox
   6  A glancing blow
   7  Bank shot
   8  The ball from nowhere
   9  Two-way traffic
  10  Three's a crowd
  11  There and back
  12  Mine

=== run ann.yards
CATCH IT LAST TUESDAY
Get the ball to the catcher, in a history that agrees with itself.
Type help for the commands, and rules for the laws of time travel.

Yard 1 of 12: Last Tuesday
Your friend came round for a game of catch last Tuesday, and you were out.
Luckily, there's a hoop. To see what goes wrong, type throw 12 east, and then
play.

     a b c d e f g     T  you, who can throw on Fri 12, Sat 13 or Sun 14
  1  . . . . . . .     C  the catcher, who is only here on Tue 9
  2  . . . . . . .     X  a hoop, 7 days back
  3  . T . X . C .
  4  . . . . . . .
  5  . . . . . . .

Throw:      not chosen
Declared:   nothing

>>> yard 11
Yard 11 of 12: There and back

     a b c d e f g     T  you, who can throw on Fri 12, Sat 13 or Sun 14
  1  . . . . . . .     C  the catcher, who is only here on Tue 9
  2  . C . . . . .     Y  a hoop, 1 day forward
  3  . . Y . Z . T     Z  a hoop, 12 days back
  4  . . . . . . .
  5  . . . . . . .

Throw:      not chosen
Deflectors: 2 in hand
Declared:   nothing

>>> yard 12
Yard 12 of 12: Mine

     a b c d e f g     T  you, who can throw on Fri 12, Sat 13 or Sun 14
  1  # . . . . . .     C  the catcher, who is only here on Tue 9
  2  . . . . . . .     X  a hoop, 7 days back
  3  . T . X . C .     #  a post
  4  . . . . . . .
  5  . . . . . . .

Throw:      not chosen
Declared:   nothing

>>> mirror Mine
Kept as yard 12: Mine

>>> look
Yard 12 of 12: Mine

     a b c d e f g     T  you, who can throw on Fri 12, Sat 13 or Sun 14
  1  . . . . . . #     C  the catcher, who is only here on Tue 9
  2  . . . . . . .     X  a hoop, 7 days back
  3  . C . X . T .     #  a post
  4  . . . . . . .
  5  . . . . . . .

Throw:      not chosen
Declared:   nothing

