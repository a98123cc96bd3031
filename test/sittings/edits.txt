=== run
CATCH IT LAST TUESDAY
Get the ball to the catcher, in a history that agrees with itself.
Type help for the commands, and rules for the laws of time travel.

Yard 1 of 10: Last Tuesday
Your friend came round for a game of catch last Tuesday, and you were out.
Luckily, there's a hoop. To see what goes wrong, type throw 12 east, and then
play.

     a b c d e f g     T  you, who can throw on Fri 12, Sat 13 or Sun 14
  1  . . . . . . .     C  the catcher, who is only here on Tue 9
  2  . . . . . . .     X  a hoop, 7 days back
  3  . T . X . C .
  4  . . . . . . .
  5  . . . . . . .

Throw:      not chosen
Declared:   nothing

>>> yard 3
Yard 3 of 10: Too far back
One hoop overshoots, and the other goes the wrong way. A ball that's sent
forward comes out by itself, so you needn't declare it.

     a b c d e f g     T  you, who can throw on Fri 12, Sat 13 or Sun 14
  1  . . T . Y . .     C  the catcher, who is only here on Tue 9
  2  . . . . . . .     X  a hoop, 14 days back
  3  . ~ ~ . . X .     Y  a hoop, 2 days forward
  4  . ~ ~ . . . .     ~  water
  5  . . . C . . .

Throw:      not chosen
Deflectors: 2 in hand
Declared:   nothing

>>> place f1 \
     a b c d e f g     T  you, who can throw on Fri 12, Sat 13 or Sun 14
  1  . . T . Y \ .     C  the catcher, who is only here on Tue 9
  2  . . . . . . .     X  a hoop, 14 days back
  3  . ~ ~ . . X .     Y  a hoop, 2 days forward
  4  . ~ ~ . . . .     /\ deflectors
  5  . . . C . . .     ~  water

Throw:      not chosen
Deflectors: f1 \, 1 in hand
Declared:   nothing

>>> declare 5 X south
Throw:      not chosen
Deflectors: f1 \, 1 in hand
Declared:   Fri 5, hoop X heading south

>>> build
Draft

     a b c d e f g     T  you, who can throw on Fri 12, Sat 13 or Sun 14
  1  . . T . Y \ .     C  the catcher, who is only here on Tue 9
  2  . . . . . . .     X  a hoop, 14 days back
  3  . ~ ~ . . X .     Y  a hoop, 2 days forward
  4  . ~ ~ . . . .     /\ deflectors
  5  . . . C . . .     ~  water

Throw:      not chosen
Deflectors: f1 \, 1 in hand
Declared:   Fri 5, hoop X heading south

>>> put f1 #
That square holds you, the catcher or one of your deflectors.

>>> put c1 ~
That square holds you, the catcher or one of your deflectors.

>>> put d5 T
That square holds you, the catcher or one of your deflectors.

>>> allow 0
Remove some of your deflectors first.

>>> put g2 x -1
     a b c d e f g     T  you, who can throw on Fri 12, Sat 13 or Sun 14
  1  . . T . Y \ .     C  the catcher, who is only here on Tue 9
  2  . . . . . . X     X  a hoop, 1 day back
  3  . ~ ~ . . . .     Y  a hoop, 2 days forward
  4  . ~ ~ . . . .     /\ deflectors
  5  . . . C . . .     ~  water

Throw:      not chosen
Deflectors: f1 \, 1 in hand
Declared:   Fri 5, hoop X heading south

>>> put a1 W -28
     a b c d e f g     T  you, who can throw on Fri 12, Sat 13 or Sun 14
  1  W . T . Y \ .     C  the catcher, who is only here on Tue 9
  2  . . . . . . X     W  a hoop, 28 days back
  3  . ~ ~ . . . .     X  a hoop, 1 day back
  4  . ~ ~ . . . .     Y  a hoop, 2 days forward
  5  . . . C . . .     /\ deflectors
                       ~  water

Throw:      not chosen
Deflectors: f1 \, 1 in hand
Declared:   Fri 5, hoop X heading south

>>> declare 2 W east
Throw:      not chosen
Deflectors: f1 \, 1 in hand
Declared:   Tue 2, hoop W heading east
            Fri 5, hoop X heading south

>>> put g2 X 3
     a b c d e f g     T  you, who can throw on Fri 12, Sat 13 or Sun 14
  1  W . T . Y \ .     C  the catcher, who is only here on Tue 9
  2  . . . . . . X     W  a hoop, 28 days back
  3  . ~ ~ . . . .     X  a hoop, 3 days forward
  4  . ~ ~ . . . .     Y  a hoop, 2 days forward
  5  . . . C . . .     /\ deflectors
                       ~  water

Throw:      not chosen
Deflectors: f1 \, 1 in hand
Declared:   Tue 2, hoop W heading east

>>> put a1 /
     a b c d e f g     T  you, who can throw on Fri 12, Sat 13 or Sun 14
  1  / . T . Y \ .     C  the catcher, who is only here on Tue 9
  2  . . . . . . X     X  a hoop, 3 days forward
  3  . ~ ~ . . . .     Y  a hoop, 2 days forward
  4  . ~ ~ . . . .     /\ deflectors
  5  . . . C . . .     ~  water

Throw:      not chosen
Deflectors: f1 \, 1 in hand
Declared:   nothing

>>> yard 3
Yard 3 of 10: Too far back
One hoop overshoots, and the other goes the wrong way. A ball that's sent
forward comes out by itself, so you needn't declare it.

     a b c d e f g     T  you, who can throw on Fri 12, Sat 13 or Sun 14
  1  . . T . Y \ .     C  the catcher, who is only here on Tue 9
  2  . . . . . . .     X  a hoop, 14 days back
  3  . ~ ~ . . X .     Y  a hoop, 2 days forward
  4  . ~ ~ . . . .     /\ deflectors
  5  . . . C . . .     ~  water

Throw:      not chosen
Deflectors: f1 \, 1 in hand
Declared:   Fri 5, hoop X heading south

>>> draft
Draft

     a b c d e f g     T  you, who can throw on Fri 12, Sat 13 or Sun 14
  1  / . T . Y \ .     C  the catcher, who is only here on Tue 9
  2  . . . . . . X     X  a hoop, 3 days forward
  3  . ~ ~ . . . .     Y  a hoop, 2 days forward
  4  . ~ ~ . . . .     /\ deflectors
  5  . . . C . . .     ~  water

Throw:      not chosen
Deflectors: f1 \, 1 in hand
Declared:   nothing

