=== run my.yards
CATCH IT LAST TUESDAY
Get the ball to the catcher, in a history that agrees with itself.
Type help for the commands, and rules for the laws of time travel.

Yard 1 of 10: Last Tuesday
Your friend came round for a game of catch last Tuesday, and you were out.
Luckily, there's a hoop. To see what goes wrong, type throw 12 east, and then
play.

     a b c d e f g     T  you, who can throw on Fri 12, Sat 13 or Sun 14
  1  . . . . . . .     C  the catcher, who is only here on Tue 9
  2  . . . . . . .     X  a hoop, 7 days back
  3  . T . X . C .
  4  . . . . . . .
  5  . . . . . . .

Throw:      not chosen
Declared:   nothing

>>> build
Draft

     a b c d e f g     T  you, who can throw on Fri 12, Sat 13 or Sun 14
  1  . . . . . . .     C  the catcher, who is only here on Tue 9
  2  . . . . . . .     X  a hoop, 7 days back
  3  . T . X . C .
  4  . . . . . . .
  5  . . . . . . .

Throw:      not chosen
Declared:   nothing

>>> put a1 T
     a b c d e f g     T  you, who can throw on Fri 12, Sat 13 or Sun 14
  1  T . . . . . .     C  the catcher, who is only here on Tue 9
  2  . . . . . . .     X  a hoop, 7 days back
  3  . . . X . C .
  4  . . . . . . .
  5  . . . . . . .

Throw:      not chosen
Declared:   nothing

>>> put d1 X -10
     a b c d e f g     T  you, who can throw on Fri 12, Sat 13 or Sun 14
  1  T . . X . . .     C  the catcher, who is only here on Tue 9
  2  . . . . . . .     X  a hoop, 10 days back
  3  . . . . . C .
  4  . . . . . . .
  5  . . . . . . .

Throw:      not chosen
Declared:   nothing

>>> put e3 ~
     a b c d e f g     T  you, who can throw on Fri 12, Sat 13 or Sun 14
  1  T . . X . . .     C  the catcher, who is only here on Tue 9
  2  . . . . . . .     X  a hoop, 10 days back
  3  . . . . ~ C .     ~  water
  4  . . . . . . .
  5  . . . . . . .

Throw:      not chosen
Declared:   nothing

>>> allow 1
     a b c d e f g     T  you, who can throw on Fri 12, Sat 13 or Sun 14
  1  T . . X . . .     C  the catcher, who is only here on Tue 9
  2  . . . . . . .     X  a hoop, 10 days back
  3  . . . . ~ C .     ~  water
  4  . . . . . . .
  5  . . . . . . .

Throw:      not chosen
Deflectors: 1 in hand
Declared:   nothing

>>> place f1 \
     a b c d e f g     T  you, who can throw on Fri 12, Sat 13 or Sun 14
  1  T . . X . \ .     C  the catcher, who is only here on Tue 9
  2  . . . . . . .     X  a hoop, 10 days back
  3  . . . . ~ C .     /\ deflectors
  4  . . . . . . .     ~  water
  5  . . . . . . .

Throw:      not chosen
Deflectors: f1 \, 0 in hand
Declared:   nothing

>>> throw 12 east
Throw:      Fri 12, east
Deflectors: f1 \, 0 in hand
Declared:   nothing

>>> declare 5 X east
Throw:      Fri 12, east
Deflectors: f1 \, 0 in hand
Declared:   Fri 5, hoop X heading east

>>> play
Fri 5           Sat 6           Sun 7           Mon 8           Tue 9
T . . > . \ .   T . . X > \ .   T . . X . v .   T . . X . \ .   T . . X . \ .
. . . . . . .   . . . . . . .   . . . . . . .   . . . . . v .   . . . . . . .
. . . . ~ C .   . . . . ~ C .   . . . . ~ C .   . . . . ~ C .   . . . . ~ @ .
. . . . . . .   . . . . . . .   . . . . . . .   . . . . . . .   . . . . . . .
. . . . . . .   . . . . . . .   . . . . . . .   . . . . . . .   . . . . . . .

Fri 12          Sat 13          Sun 14          Mon 15
> . . X . \ .   T > . X . \ .   T . > X . \ .   T . . o . \ .
. . . . . . .   . . . . . . .   . . . . . . .   . . . . . . .
. . . . ~ C .   . . . . ~ C .   . . . . ~ C .   . . . . ~ C .
. . . . . . .   . . . . . . .   . . . . . . .   . . . . . . .
. . . . . . .   . . . . . . .   . . . . . . .   . . . . . . .

^ > v < a ball   * a knock   2 two balls   o going in   @ the catch

Fri 5   Ball 2 comes out of hoop X heading east, from the future.
Tue 9   Ball 2 is caught.
Fri 12  Ball 1 is thrown east.
Mon 15  Ball 1 goes into hoop X heading east, bound for Fri 5.

Arrivals from the future:
  Fri 5, hoop X heading east: declared, and sent on Mon 15

The ball reaches the catcher.
YOU WIN! This history agrees with itself.
To keep this yard, type keep and a title.

>>> keep   Round the Corner 
Kept as yard 11: Round the Corner

>>> yards
   1  Last Tuesday
   2  Round the pond
   3  Too far back
   4  Twice through
   5  The grandfather paradox
   6  A glancing blow
   7  Bank shot
   8  The ball from nowhere
   9  Two-way traffic
  10  Three's a crowd
  11  Round the Corner

=== run my.yards
CATCH IT LAST TUESDAY
Get the ball to the catcher, in a history that agrees with itself.
Type help for the commands, and rules for the laws of time travel.

Yard 1 of 11: Last Tuesday
Your friend came round for a game of catch last Tuesday, and you were out.
Luckily, there's a hoop. To see what goes wrong, type throw 12 east, and then
play.

     a b c d e f g     T  you, who can throw on Fri 12, Sat 13 or Sun 14
  1  . . . . . . .     C  the catcher, who is only here on Tue 9
  2  . . . . . . .     X  a hoop, 7 days back
  3  . T . X . C .
  4  . . . . . . .
  5  . . . . . . .

Throw:      not chosen
Declared:   nothing

>>> yard 11
Yard 11 of 11: Round the Corner

     a b c d e f g     T  you, who can throw on Fri 12, Sat 13 or Sun 14
  1  T . . X . . .     C  the catcher, who is only here on Tue 9
  2  . . . . . . .     X  a hoop, 10 days back
  3  . . . . ~ C .     ~  water
  4  . . . . . . .
  5  . . . . . . .

Throw:      not chosen
Deflectors: 1 in hand
Declared:   nothing

>>> hint
Hint 1 of 1: Throw east on Fri 12.

>>> solution
  clear
  place f1 \
  throw 12 east
  declare 5 X east
  play

>>> place f1 \
     a b c d e f g     T  you, who can throw on Fri 12, Sat 13 or Sun 14
  1  T . . X . \ .     C  the catcher, who is only here on Tue 9
  2  . . . . . . .     X  a hoop, 10 days back
  3  . . . . ~ C .     /\ deflectors
  4  . . . . . . .     ~  water
  5  . . . . . . .

Throw:      not chosen
Deflectors: f1 \, 0 in hand
Declared:   nothing

>>> throw 12 east
Throw:      Fri 12, east
Deflectors: f1 \, 0 in hand
Declared:   nothing

>>> declare 5 X east
Throw:      Fri 12, east
Deflectors: f1 \, 0 in hand
Declared:   Fri 5, hoop X heading east

>>> play
Fri 5           Sat 6           Sun 7           Mon 8           Tue 9
T . . > . \ .   T . . X > \ .   T . . X . v .   T . . X . \ .   T . . X . \ .
. . . . . . .   . . . . . . .   . . . . . . .   . . . . . v .   . . . . . . .
. . . . ~ C .   . . . . ~ C .   . . . . ~ C .   . . . . ~ C .   . . . . ~ @ .
. . . . . . .   . . . . . . .   . . . . . . .   . . . . . . .   . . . . . . .
. . . . . . .   . . . . . . .   . . . . . . .   . . . . . . .   . . . . . . .

Fri 12          Sat 13          Sun 14          Mon 15
> . . X . \ .   T > . X . \ .   T . > X . \ .   T . . o . \ .
. . . . . . .   . . . . . . .   . . . . . . .   . . . . . . .
. . . . ~ C .   . . . . ~ C .   . . . . ~ C .   . . . . ~ C .
. . . . . . .   . . . . . . .   . . . . . . .   . . . . . . .
. . . . . . .   . . . . . . .   . . . . . . .   . . . . . . .

^ > v < a ball   * a knock   2 two balls   o going in   @ the catch

Fri 5   Ball 2 comes out of hoop X heading east, from the future.
Tue 9   Ball 2 is caught.
Fri 12  Ball 1 is thrown east.
Mon 15  Ball 1 goes into hoop X heading east, bound for Fri 5.

Arrivals from the future:
  Fri 5, hoop X heading east: declared, and sent on Mon 15

The ball reaches the catcher.
YOU WIN! This history agrees with itself.
Type yards to see which are left.

>>> yards
   1  Last Tuesday
   2  Round the pond
   3  Too far back
   4  Twice through
   5  The grandfather paradox
   6  A glancing blow
   7  Bank shot
   8  The ball from nowhere
   9  Two-way traffic
  10  Three's a crowd
> 11  Round the Corner (won)

