=== file old.yards
title ​
. . . . . . .
. . . . . . .
. . . . . . .
. . . . . . .
T W C . . . #
hoop W -5
allow 0
throw 12 east
declare 8 W east

title Caf�
. . . . . . .
. . . . . C .
T . Z . Y . .
. . . . . . .
. . . . . . .
hoop Y 1
hoop Z -12
allow 2
place f3 /
throw 14 east
declare 4 Z east
=== run old.yards
CATCH IT LAST TUESDAY
Get the ball to the catcher, in a history that agrees with itself.
Type help for the commands, and rules for the laws of time travel.

Yard 1 of 12: Last Tuesday
Your friend came round for a game of catch last Tuesday, and you were out.
Luckily, there's a hoop. To see what goes wrong, type throw 12 east, and then
play.

     a b c d e f g     T  you, who can throw on Fri 12, Sat 13 or Sun 14
  1  . . . . . . .     C  the catcher, who is only here on Tue 9
  2  . . . . . . .     X  a hoop, 7 days back
  3  . T . X . C .
  4  . . . . . . .
  5  . . . . . . .

Throw:      not chosen
Declared:   nothing

>>> yard 11
Yard 11 of 12: ​

     a b c d e f g     T  you, who can throw on Fri 12, Sat 13 or Sun 14
  1  . . . . . . .     C  the catcher, who is only here on Tue 9
  2  . . . . . . .     W  a hoop, 5 days back
  3  . . . . . . .     #  a post
  4  . . . . . . .
  5  T W C . . . #

Throw:      not chosen
Declared:   nothing

>>> mirror ​
Give a title that can be seen.

>>> mirror Seen
Kept as yard 13: Seen

>>> yard 12
Yard 12 of 13: Caf�

     a b c d e f g     T  you, who can throw on Fri 12, Sat 13 or Sun 14
  1  . . . . . . .     C  the catcher, who is only here on Tue 9
  2  . . . . . C .     Y  a hoop, 1 day forward
  3  T . Z . Y . .     Z  a hoop, 12 days back
  4  . . . . . . .
  5  . . . . . . .

Throw:      not chosen
Deflectors: 2 in hand
Declared:   nothing

>>> mirror Caf�
Kept as yard 12: Caf�

>>> yards
   1  Last Tuesday
   2  Round the pond
   3  Too far back
   4  Twice through
   5  The grandfather paradox
   6  A glancing blow
   7  Bank shot
   8  The ball from nowhere
   9  Two-way traffic
  10  Three's a crowd
  11  ​
> 12  Caf�
  13  Seen

=== run old.yards
CATCH IT LAST TUESDAY
Get the ball to the catcher, in a history that agrees with itself.
Type help for the commands, and rules for the laws of time travel.

Yard 1 of 13: Last Tuesday
Your friend came round for a game of catch last Tuesday, and you were out.
Luckily, there's a hoop. To see what goes wrong, type throw 12 east, and then
play.

     a b c d e f g     T  you, who can throw on Fri 12, Sat 13 or Sun 14
  1  . . . . . . .     C  the catcher, who is only here on Tue 9
  2  . . . . . . .     X  a hoop, 7 days back
  3  . T . X . C .
  4  . . . . . . .
  5  . . . . . . .

Throw:      not chosen
Declared:   nothing

>>> yard 11
Yard 11 of 13: ​

     a b c d e f g     T  you, who can throw on Fri 12, Sat 13 or Sun 14
  1  . . . . . . .     C  the catcher, who is only here on Tue 9
  2  . . . . . . .     W  a hoop, 5 days back
  3  . . . . . . .     #  a post
  4  . . . . . . .
  5  T W C . . . #

Throw:      not chosen
Declared:   nothing

>>> solution
  clear
  throw 12 east
  declare 8 W east
  play

>>> next
Yard 12 of 13: Caf�

     a b c d e f g     T  you, who can throw on Fri 12, Sat 13 or Sun 14
  1  . . . . . . .     C  the catcher, who is only here on Tue 9
  2  . C . . . . .     Y  a hoop, 1 day forward
  3  . . Y . Z . T     Z  a hoop, 12 days back
  4  . . . . . . .
  5  . . . . . . .

Throw:      not chosen
Deflectors: 2 in hand
Declared:   nothing

>>> solution
  clear
  place b3 \
  throw 14 west
  declare 4 Z west
  play

>>> next
Yard 13 of 13: Seen

     a b c d e f g     T  you, who can throw on Fri 12, Sat 13 or Sun 14
  1  . . . . . . .     C  the catcher, who is only here on Tue 9
  2  . . . . . . .     W  a hoop, 5 days back
  3  . . . . . . .     #  a post
  4  . . . . . . .
  5  # . . . C W T

Throw:      not chosen
Declared:   nothing

>>> solution
  clear
  throw 12 west
  declare 8 W west
  play

