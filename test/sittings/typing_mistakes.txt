=== run
CATCH IT LAST TUESDAY
Get the ball to the catcher, in a history that agrees with itself.
Type help for the commands, and rules for the laws of time travel.

Yard 1 of 10: Last Tuesday
Your friend came round for a game of catch last Tuesday, and you were out.
Luckily, there's a hoop. To see what goes wrong, type throw 12 east, and then
play.

     a b c d e f g     T  you, who can throw on Fri 12, Sat 13 or Sun 14
  1  . . . . . . .     C  the catcher, who is only here on Tue 9
  2  . . . . . . .     X  a hoop, 7 days back
  3  . T . X . C .
  4  . . . . . . .
  5  . . . . . . .

Throw:      not chosen
Declared:   nothing

>>> jump
I don't know that one. Type help for the commands.

>>> play now
I don't know that one. Type help for the commands.

>>> throw east
Give a day and a direction, as in: throw 12 east

>>> throw 11 up
You can only throw on day 12, 13 or 14.

>>> throw 12 up
The directions are north, east, south and west, or n, e, s and w.

>>> place h1 |
The squares run from a1 to g5.

>>> place a1 |
A deflector's slant is / or \.

>>> declare 29 X e
A day is a number from 1 to 28.

>>> declare 7 XY e
A hoop is named by its letter, such as X.

>>> yard one
Give the yard's number, as in: yard 2

>>> yard 0
The yards run from 1 to 10.

>>> yard 10
Yard 10 of 10: Three's a crowd
One ball, one hoop, three trips. The catcher is so near, and so long ago.

     a b c d e f g     T  you, who can throw on Fri 12, Sat 13 or Sun 14
  1  ~ ~ . . . . .     C  the catcher, who is only here on Tue 9
  2  . . / . . . .     X  a hoop, 6 days back
  3  . . \ X / T .     /\ deflectors
  4  . . . \ C . .     ~  water
  5  ~ . . . . . ~

Throw:      not chosen
Deflectors: 2 in hand
Declared:   nothing

>>> next
The yards run from 1 to 10.

>>> build
Draft

     a b c d e f g     T  you, who can throw on Fri 12, Sat 13 or Sun 14
  1  ~ ~ . . . . .     C  the catcher, who is only here on Tue 9
  2  . . / . . . .     X  a hoop, 6 days back
  3  . . \ X / T .     /\ deflectors
  4  . . . \ C . .     ~  water
  5  ~ . . . . . ~

Throw:      not chosen
Deflectors: 2 in hand
Declared:   nothing

>>> put c4 V 2
The hoops are W, X, Y and Z.

>>> put c4 X 0
A hoop sends 1 to 28 days either way, as in -7 for back or 2 for forward.

>>> put c4 X
You can put . ~ # / \ T or C, or a hoop and its days, as in: put d3 X -7

>>> allow 10
Give a number of deflectors from 0 to 9, as in: allow 2

>>> look
Draft

     a b c d e f g     T  you, who can throw on Fri 12, Sat 13 or Sun 14
  1  ~ ~ . . . . .     C  the catcher, who is only here on Tue 9
  2  . . / . . . .     X  a hoop, 6 days back
  3  . . \ X / T .     /\ deflectors
  4  . . . \ C . .     ~  water
  5  ~ . . . . . ~

Throw:      not chosen
Deflectors: 2 in hand
Declared:   nothing

