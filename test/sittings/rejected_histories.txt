=== run
CATCH IT LAST TUESDAY
Get the ball to the catcher, in a history that agrees with itself.
Type help for the commands, and rules for the laws of time travel.

Yard 1 of 10: Last Tuesday
Your friend came round for a game of catch last Tuesday, and you were out.
Luckily, there's a hoop. To see what goes wrong, type throw 12 east, and then
play.

     a b c d e f g     T  you, who can throw on Fri 12, Sat 13 or Sun 14
  1  . . . . . . .     C  the catcher, who is only here on Tue 9
  2  . . . . . . .     X  a hoop, 7 days back
  3  . T . X . C .
  4  . . . . . . .
  5  . . . . . . .

Throw:      not chosen
Declared:   nothing

>>> play
Choose a throw first, as in: throw 12 east

>>> throw 12 e
Throw:      Fri 12, east
Declared:   nothing

>>> play
Fri 12          Sat 13          Sun 14
. . . . . . .   . . . . . . .   . . . . . . .
. . . . . . .   . . . . . . .   . . . . . . .
. > . X . C .   . T > X . C .   . T . o . C .
. . . . . . .   . . . . . . .   . . . . . . .
. . . . . . .   . . . . . . .   . . . . . . .

^ > v < a ball   * a knock   2 two balls   o going in   @ the catch

Fri 12  Ball 1 is thrown east.
Sun 14  Ball 1 goes into hoop X heading east, bound for Sun 7.

Arrivals from the future:
  Sun 7, hoop X heading east: sent on Sun 14, but NOT DECLARED

No ball reaches the catcher.
REJECTED. The earliest contradiction is on Sun 7.
No ball comes out of hoop X heading east, but one goes in that way on Sun 14.
To say that it arrived: declare 7 X east

>>> declare 7 x e
Throw:      Fri 12, east
Declared:   Sun 7, hoop X heading east

>>> throw 13 e
Throw:      Sat 13, east
Declared:   Sun 7, hoop X heading east

>>> play
Sun 7           Mon 8           Tue 9           Sat 13          Sun 14
. . . . . . .   . . . . . . .   . . . . . . .   . . . . . . .   . . . . . . .
. . . . . . .   . . . . . . .   . . . . . . .   . . . . . . .   . . . . . . .
. T . > . C .   . T . X > C .   . T . X . @ .   . > . X . C .   . T > X . C .
. . . . . . .   . . . . . . .   . . . . . . .   . . . . . . .   . . . . . . .
. . . . . . .   . . . . . . .   . . . . . . .   . . . . . . .   . . . . . . .

Mon 15
. . . . . . .
. . . . . . .
. T . o . C .
. . . . . . .
. . . . . . .

^ > v < a ball   * a knock   2 two balls   o going in   @ the catch

Sun 7   Ball 2 comes out of hoop X heading east, from the future.
Tue 9   Ball 2 is caught.
Sat 13  Ball 1 is thrown east.
Mon 15  Ball 1 goes into hoop X heading east, bound for Mon 8.

Arrivals from the future:
  Sun 7, hoop X heading east: declared, but NEVER SENT
  Mon 8, hoop X heading east: sent on Mon 15, but NOT DECLARED

The ball reaches the catcher.
REJECTED. The earliest contradiction is on Sun 7.
A ball comes out of hoop X heading east, but none goes in that way on Sun 14.

>>> retract 7 X east
Throw:      Sat 13, east
Declared:   nothing

>>> declare 8 X east
Throw:      Sat 13, east
Declared:   Mon 8, hoop X heading east

>>> play
Mon 8           Tue 9           Wed 10          Thu 11          Fri 12
. . . . . . .   . . . . . . .   . . . . . . .   . . . . . . .   . . . . . . .
. . . . . . .   . . . . . . .   . . . . . . .   . . . . . . .   . . . . . . .
. T . > . C .   . T . X > C .   . T . X . > .   . T . X . C >   . T . X . C .
. . . . . . .   . . . . . . .   . . . . . . .   . . . . . . .   . . . . . . .
. . . . . . .   . . . . . . .   . . . . . . .   . . . . . . .   . . . . . . .

Sat 13          Sun 14          Mon 15
. . . . . . .   . . . . . . .   . . . . . . .
. . . . . . .   . . . . . . .   . . . . . . .
. > . X . C .   . T > X . C .   . T . o . C .
. . . . . . .   . . . . . . .   . . . . . . .
. . . . . . .   . . . . . . .   . . . . . . .

^ > v < a ball   * a knock   2 two balls   o going in   @ the catch

Mon 8   Ball 2 comes out of hoop X heading east, from the future.
Wed 10  Ball 2 rolls over the catcher's square, but it isn't last Tuesday.
Fri 12  Ball 2 rolls east out of the yard from g3.
Sat 13  Ball 1 is thrown east.
Mon 15  Ball 1 goes into hoop X heading east, bound for Mon 8.

Arrivals from the future:
  Mon 8, hoop X heading east: declared, and sent on Mon 15

No ball reaches the catcher.
MISSED. This history agrees with itself, but it doesn't win.

>>> clear
     a b c d e f g     T  you, who can throw on Fri 12, Sat 13 or Sun 14
  1  . . . . . . .     C  the catcher, who is only here on Tue 9
  2  . . . . . . .     X  a hoop, 7 days back
  3  . T . X . C .
  4  . . . . . . .
  5  . . . . . . .

Throw:      not chosen
Declared:   nothing

>>> yards
>  1  Last Tuesday
   2  Round the pond
   3  Too far back
   4  Twice through
   5  The grandfather paradox
   6  A glancing blow
   7  Bank shot
   8  The ball from nowhere
   9  Two-way traffic
  10  Three's a crowd

