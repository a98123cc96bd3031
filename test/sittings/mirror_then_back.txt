=== run my.yards
CATCH IT LAST TUESDAY
Get the ball to the catcher, in a history that agrees with itself.
Type help for the commands, and rules for the laws of time travel.

Yard 1 of 10: Last Tuesday
Your friend came round for a game of catch last Tuesday, and you were out.
Luckily, there's a hoop. To see what goes wrong, type throw 12 east, and then
play.

     a b c d e f g     T  you, who can throw on Fri 12, Sat 13 or Sun 14
  1  . . . . . . .     C  the catcher, who is only here on Tue 9
  2  . . . . . . .     X  a hoop, 7 days back
  3  . T . X . C .
  4  . . . . . . .
  5  . . . . . . .

Throw:      not chosen
Declared:   nothing

>>> build
Draft

     a b c d e f g     T  you, who can throw on Fri 12, Sat 13 or Sun 14
  1  . . . . . . .     C  the catcher, who is only here on Tue 9
  2  . . . . . . .     X  a hoop, 7 days back
  3  . T . X . C .
  4  . . . . . . .
  5  . . . . . . .

Throw:      not chosen
Declared:   nothing

>>> put a5 #
     a b c d e f g     T  you, who can throw on Fri 12, Sat 13 or Sun 14
  1  . . . . . . .     C  the catcher, who is only here on Tue 9
  2  . . . . . . .     X  a hoop, 7 days back
  3  . T . X . C .     #  a post
  4  . . . . . . .
  5  # . . . . . .

Throw:      not chosen
Declared:   nothing

>>> yard 5
Yard 5 of 10: The grandfather paradox
Copies that meet knock each other aside: each turns to its own right. A ball
that knocks its younger self away from the hoop can never have come back to do
it.

     a b c d e f g     T  you, who can throw on Fri 12, Sat 13 or Sun 14
  1  . . / . . . .     C  the catcher, who is only here on Tue 9
  2  . ~ X . . . .     X  a hoop, 6 days back
  3  T . / . . . .     Y  a hoop, 9 days back
  4  . . Y ~ . . .     /\ deflectors
  5  . ~ C ~ . . .     ~  water

Throw:      not chosen
Deflectors: 2 in hand
Declared:   nothing

>>> place g5 /
     a b c d e f g     T  you, who can throw on Fri 12, Sat 13 or Sun 14
  1  . . / . . . .     C  the catcher, who is only here on Tue 9
  2  . ~ X . . . .     X  a hoop, 6 days back
  3  T . / . . . .     Y  a hoop, 9 days back
  4  . . Y ~ . . .     /\ deflectors
  5  . ~ C ~ . . /     ~  water

Throw:      not chosen
Deflectors: g5 /, 1 in hand
Declared:   nothing

>>> throw 14 south
Throw:      Sun 14, south
Deflectors: g5 /, 1 in hand
Declared:   nothing

>>> mirror Grandmother
Kept as yard 11: Grandmother

>>> look
Yard 5 of 11: The grandfather paradox
Copies that meet knock each other aside: each turns to its own right. A ball
that knocks its younger self away from the hoop can never have come back to do
it.

     a b c d e f g     T  you, who can throw on Fri 12, Sat 13 or Sun 14
  1  . . / . . . .     C  the catcher, who is only here on Tue 9
  2  . ~ X . . . .     X  a hoop, 6 days back
  3  T . / . . . .     Y  a hoop, 9 days back
  4  . . Y ~ . . .     /\ deflectors
  5  . ~ C ~ . . /     ~  water

Throw:      Sun 14, south
Deflectors: g5 /, 1 in hand
Declared:   nothing

>>> yard 11
Yard 11 of 11: Grandmother

     a b c d e f g     T  you, who can throw on Fri 12, Sat 13 or Sun 14
  1  . . . . \ . .     C  the catcher, who is only here on Tue 9
  2  . . . . X ~ .     X  a hoop, 6 days back
  3  . . . . \ . T     Y  a hoop, 9 days back
  4  . . . ~ Y . .     /\ deflectors
  5  . . . ~ C ~ .     ~  water

Throw:      not chosen
Deflectors: 2 in hand
Declared:   nothing

>>> draft
Draft

     a b c d e f g     T  you, who can throw on Fri 12, Sat 13 or Sun 14
  1  . . . . . . .     C  the catcher, who is only here on Tue 9
  2  . . . . . . .     X  a hoop, 7 days back
  3  . T . X . C .     #  a post
  4  . . . . . . .
  5  # . . . . . .

Throw:      not chosen
Declared:   nothing

=== run my.yards
CATCH IT LAST TUESDAY
Get the ball to the catcher, in a history that agrees with itself.
Type help for the commands, and rules for the laws of time travel.

Yard 1 of 11: Last Tuesday
Your friend came round for a game of catch last Tuesday, and you were out.
Luckily, there's a hoop. To see what goes wrong, type throw 12 east, and then
play.

     a b c d e f g     T  you, who can throw on Fri 12, Sat 13 or Sun 14
  1  . . . . . . .     C  the catcher, who is only here on Tue 9
  2  . . . . . . .     X  a hoop, 7 days back
  3  . T . X . C .
  4  . . . . . . .
  5  . . . . . . .

Throw:      not chosen
Declared:   nothing

>>> yard 11
Yard 11 of 11: Grandmother

     a b c d e f g     T  you, who can throw on Fri 12, Sat 13 or Sun 14
  1  . . . . \ . .     C  the catcher, who is only here on Tue 9
  2  . . . . X ~ .     X  a hoop, 6 days back
  3  . . . . \ . T     Y  a hoop, 9 days back
  4  . . . ~ Y . .     /\ deflectors
  5  . . . ~ C ~ .     ~  water

Throw:      not chosen
Deflectors: 2 in hand
Declared:   nothing

>>> solution
  clear
  place c1 /
  place c3 \
  throw 12 west
  declare 8 Y south
  declare 9 X north
  play

>>> mirror Grandfather again
Kept as yard 12: Grandfather again

>>> yard 12
Yard 12 of 12: Grandfather again

     a b c d e f g     T  you, who can throw on Fri 12, Sat 13 or Sun 14
  1  . . / . . . .     C  the catcher, who is only here on Tue 9
  2  . ~ X . . . .     X  a hoop, 6 days back
  3  T . / . . . .     Y  a hoop, 9 days back
  4  . . Y ~ . . .     /\ deflectors
  5  . ~ C ~ . . .     ~  water

Throw:      not chosen
Deflectors: 2 in hand
Declared:   nothing

>>> solution
  clear
  place e1 \
  place e3 /
  throw 12 east
  declare 8 Y south
  declare 9 X north
  play

>>> yards
   1  Last Tuesday
   2  Round the pond
   3  Too far back
   4  Twice through
   5  The grandfather paradox
   6  A glancing blow
   7  Bank shot
   8  The ball from nowhere
   9  Two-way traffic
  10  Three's a crowd
  11  Grandmother
> 12  Grandfather again

