CATCH IT LAST TUESDAY
Get the ball to the catcher, in a history that agrees with itself.
Type help for the commands, and rules for the laws of time travel.

Yard 1 of 10: Last Tuesday
Your friend came round for a game of catch last Tuesday, and you were out.
Luckily, there's a hoop. To see what goes wrong, type throw 12 east, and then
play.

     a b c d e f g     T  you, who can throw on Fri 12, Sat 13 or Sun 14
  1  . . . . . . .     C  the catcher, who is only here on Tue 9
  2  . . . . . . .     X  a hoop, 7 days back
  3  . T . X . C .
  4  . . . . . . .
  5  . . . . . . .

Throw:      not chosen
Declared:   nothing

Draft

     a b c d e f g     T  you, who can throw on Fri 12, Sat 13 or Sun 14
  1  . . . . . . .     C  the catcher, who is only here on Tue 9
  2  . . . . . . .     X  a hoop, 7 days back
  3  . T . X . C .
  4  . . . . . . .
  5  . . . . . . .

Throw:      not chosen
Declared:   nothing

     a b c d e f g     T  you, who can throw on Fri 12, Sat 13 or Sun 14
  1  . . . . . . .     C  the catcher, who is only here on Tue 9
  2  . . . . . . .     X  a hoop, 7 days back
  3  . T . X . C .     #  a post
  4  . . . . . . .
  5  # . . . . . .

Throw:      not chosen
Declared:   nothing

Yard 5 of 10: The grandfather paradox
Copies that meet knock each other aside: each turns to its own right. A ball
that knocks its younger self away from the hoop can never have come back to do
it.

     a b c d e f g     T  you, who can throw on Fri 12, Sat 13 or Sun 14
  1  . . / . . . .     C  the catcher, who is only here on Tue 9
  2  . ~ X . . . .     X  a hoop, 6 days back
  3  T . / . . . .     Y  a hoop, 9 days back
  4  . . Y ~ . . .     /\ deflectors
  5  . ~ C ~ . . .     ~  water

Throw:      not chosen
Deflectors: 2 in hand
Declared:   nothing

     a b c d e f g     T  you, who can throw on Fri 12, Sat 13 or Sun 14
  1  . . / . . . .     C  the catcher, who is only here on Tue 9
  2  . ~ X . . . .     X  a hoop, 6 days back
  3  T . / . . . .     Y  a hoop, 9 days back
  4  . . Y ~ . . .     /\ deflectors
  5  . ~ C ~ . . /     ~  water

Throw:      not chosen
Deflectors: g5 /, 1 in hand
Declared:   nothing

Throw:      Sun 14, south
Deflectors: g5 /, 1 in hand
Declared:   nothing

Kept as yard 11: Grandmother

Yard 5 of 11: The grandfather paradox
Copies that meet knock each other aside: each turns to its own right. A ball
that knocks its younger self away from the hoop can never have come back to do
it.

     a b c d e f g     T  you, who can throw on Fri 12, Sat 13 or Sun 14
  1  . . / . . . .     C  the catcher, who is only here on Tue 9
  2  . ~ X . . . .     X  a hoop, 6 days back
  3  T . / . . . .     Y  a hoop, 9 days back
  4  . . Y ~ . . .     /\ deflectors
  5  . ~ C ~ . . /     ~  water

Throw:      Sun 14, south
Deflectors: g5 /, 1 in hand
Declared:   nothing

Yard 11 of 11: Grandmother

     a b c d e f g     T  you, who can throw on Fri 12, Sat 13 or Sun 14
  1  . . . . \ . .     C  the catcher, who is only here on Tue 9
  2  . . . . X ~ .     X  a hoop, 6 days back
  3  . . . . \ . T     Y  a hoop, 9 days back
  4  . . . ~ Y . .     /\ deflectors
  5  . . . ~ C ~ .     ~  water

Throw:      not chosen
Deflectors: 2 in hand
Declared:   nothing

Draft

     a b c d e f g     T  you, who can throw on Fri 12, Sat 13 or Sun 14
  1  . . . . . . .     C  the catcher, who is only here on Tue 9
  2  . . . . . . .     X  a hoop, 7 days back
  3  . T . X . C .     #  a post
  4  . . . . . . .
  5  # . . . . . .

Throw:      not chosen
Declared:   nothing

