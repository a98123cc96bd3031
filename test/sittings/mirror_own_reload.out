CATCH IT LAST TUESDAY
Get the ball to the catcher, in a history that agrees with itself.
Type help for the commands, and rules for the laws of time travel.

Yard 1 of 11: Last Tuesday
Your friend came round for a game of catch last Tuesday, and you were out.
Luckily, there's a hoop. To see what goes wrong, type throw 12 east, and then
play.

     a b c d e f g     T  you, who can throw on Fri 12, Sat 13 or Sun 14
  1  . . . . . . .     C  the catcher, who is only here on Tue 9
  2  . . . . . . .     X  a hoop, 7 days back
  3  . T . X . C .
  4  . . . . . . .
  5  . . . . . . .

Throw:      not chosen
Declared:   nothing

Yard 11 of 11: Zigzag

     a b c d e f g     T  you, who can throw on Fri 12, Sat 13 or Sun 14
  1  . . . . . . T     C  the catcher, who is only here on Tue 9
  2  . . C . X . .     X  a hoop, 10 days back
  3  ~ . . . / . .     Y  a hoop, 3 days forward
  4  . . . . . . .     /\ deflectors
  5  . Y . . . . #     #  a post
                       ~  water

Throw:      not chosen
Deflectors: 3 in hand
Declared:   nothing

Hint 1 of 1: Throw west on Fri 12.

  clear
  place c3 \
  place e1 /
  throw 12 west
  declare 5 X south
  play

Yard 4 of 11: Twice through
One trip isn't enough. The post sends a ball straight back the way it came.

     a b c d e f g     T  you, who can throw on Fri 12, Sat 13 or Sun 14
  1  . . . . . . .     C  the catcher, who is only here on Tue 9
  2  . . . . ~ ~ .     X  a hoop, 8 days back
  3  # . X . C . .     #  a post
  4  . . . . . . .     ~  water
  5  . . . . . . T

Throw:      not chosen
Deflectors: 1 in hand
Declared:   nothing

Kept as yard 12: Twice through

Yard 12 of 12: Twice through

     a b c d e f g     T  you, who can throw on Fri 12, Sat 13 or Sun 14
  1  . . . . . . .     C  the catcher, who is only here on Tue 9
  2  . ~ ~ . . . .     X  a hoop, 8 days back
  3  . . C . X . #     #  a post
  4  . . . . . . .     ~  water
  5  T . . . . . .

Throw:      not chosen
Deflectors: 1 in hand
Declared:   nothing

  clear
  place a3 /
  throw 13 north
  declare 7 X west
  declare 11 X east
  play

   1  Last Tuesday
   2  Round the pond
   3  Too far back
   4  Twice through
   5  The grandfather paradox
   6  A glancing blow
   7  Bank shot
   8  The ball from nowhere
   9  Two-way traffic
  10  Three's a crowd
  11  Zigzag
> 12  Twice through

