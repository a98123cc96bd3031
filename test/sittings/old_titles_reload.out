CATCH IT LAST TUESDAY
Get the ball to the catcher, in a history that agrees with itself.
Type help for the commands, and rules for the laws of time travel.

Yard 1 of 13: Last Tuesday
Your friend came round for a game of catch last Tuesday, and you were out.
Luckily, there's a hoop. To see what goes wrong, type throw 12 east, and then
play.

     a b c d e f g     T  you, who can throw on Fri 12, Sat 13 or Sun 14
  1  . . . . . . .     C  the catcher, who is only here on Tue 9
  2  . . . . . . .     X  a hoop, 7 days back
  3  . T . X . C .
  4  . . . . . . .
  5  . . . . . . .

Throw:      not chosen
Declared:   nothing

Yard 11 of 13: ​

     a b c d e f g     T  you, who can throw on Fri 12, Sat 13 or Sun 14
  1  . . . . . . .     C  the catcher, who is only here on Tue 9
  2  . . . . . . .     W  a hoop, 5 days back
  3  . . . . . . .     #  a post
  4  . . . . . . .
  5  T W C . . . #

Throw:      not chosen
Declared:   nothing

  clear
  throw 12 east
  declare 8 W east
  play

Yard 12 of 13: Caf�

     a b c d e f g     T  you, who can throw on Fri 12, Sat 13 or Sun 14
  1  . . . . . . .     C  the catcher, who is only here on Tue 9
  2  . C . . . . .     Y  a hoop, 1 day forward
  3  . . Y . Z . T     Z  a hoop, 12 days back
  4  . . . . . . .
  5  . . . . . . .

Throw:      not chosen
Deflectors: 2 in hand
Declared:   nothing

  clear
  place b3 \
  throw 14 west
  declare 4 Z west
  play

Yard 13 of 13: Seen

     a b c d e f g     T  you, who can throw on Fri 12, Sat 13 or Sun 14
  1  . . . . . . .     C  the catcher, who is only here on Tue 9
  2  . . . . . . .     W  a hoop, 5 days back
  3  . . . . . . .     #  a post
  4  . . . . . . .
  5  # . . . C W T

Throw:      not chosen
Declared:   nothing

  clear
  throw 12 west
  declare 8 W west
  play

