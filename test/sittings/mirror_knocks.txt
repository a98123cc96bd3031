=== file my.yards
title Short hop
. . . . . . .
. . . . . . .
. . . . . . .
. . . . . . .
T W C . . . #
hoop W -5
allow 0
throw 12 east
declare 8 W east
=== run my.yards
CATCH IT LAST TUESDAY
Get the ball to the catcher, in a history that agrees with itself.
Type help for the commands, and rules for the laws of time travel.

Yard 1 of 11: Last Tuesday
Your friend came round for a game of catch last Tuesday, and you were out.
Luckily, there's a hoop. To see what goes wrong, type throw 12 east, and then
play.

     a b c d e f g     T  you, who can throw on Fri 12, Sat 13 or Sun 14
  1  . . . . . . .     C  the catcher, who is only here on Tue 9
  2  . . . . . . .     X  a hoop, 7 days back
  3  . T . X . C .
  4  . . . . . . .
  5  . . . . . . .

Throw:      not chosen
Declared:   nothing

>>> yard 9
Yard 9 of 11: Two-way traffic
Two balls, one track, and only one of them is yours.

     a b c d e f g     T  you, who can throw on Fri 12, Sat 13 or Sun 14
  1  ~ ~ . . . . .     C  the catcher, who is only here on Tue 9
  2  . T . . . \ .     X  a hoop, 10 days back
  3  . . . . . C .     /\ deflectors
  4  . . \ . X . .     ~  water
  5  . . . . . . .

Throw:      not chosen
Deflectors: 1 in hand
Declared:   nothing

>>> mirror Short hop
Not kept, because knocks still turn right, so the flipped solution loses.

>>> yard 6
Yard 6 of 11: A glancing blow
This time you can't keep out of your own way. But what if the knock is what
sends the ball into the hoop?

     a b c d e f g     T  you, who can throw on Fri 12, Sat 13 or Sun 14
  1  . / X \ . . .     C  the catcher, who is only here on Tue 9
  2  . \ . . . T .     X  a hoop, 6 days back
  3  . . . Y . . .     Y  a hoop, 8 days back
  4  . . . C . . ~     /\ deflectors
  5  . . . . . ~ ~     ~  water

Throw:      not chosen
Declared:   nothing

>>> mirror Blow
Kept as yard 12: Blow

>>> yard 11
Yard 11 of 12: Short hop

     a b c d e f g     T  you, who can throw on Fri 12, Sat 13 or Sun 14
  1  . . . . . . .     C  the catcher, who is only here on Tue 9
  2  . . . . . . .     W  a hoop, 5 days back
  3  . . . . . . .     #  a post
  4  . . . . . . .
  5  T W C . . . #

Throw:      not chosen
Declared:   nothing

>>> yard 12
Yard 12 of 12: Blow

     a b c d e f g     T  you, who can throw on Fri 12, Sat 13 or Sun 14
  1  . . . / X \ .     C  the catcher, who is only here on Tue 9
  2  . T . . . / .     X  a hoop, 6 days back
  3  . . . Y . . .     Y  a hoop, 8 days back
  4  ~ . . C . . .     /\ deflectors
  5  ~ ~ . . . . .     ~  water

Throw:      not chosen
Declared:   nothing

>>> solution
  clear
  throw 13 east
  declare 8 Y south
  declare 11 X east
  play

>>> throw 13 east
Throw:      Sat 13, east
Declared:   nothing

>>> declare 11 X east
Throw:      Sat 13, east
Declared:   Thu 11, hoop X heading east

>>> declare 8 Y south
Throw:      Sat 13, east
Declared:   Mon 8, hoop Y heading south
            Thu 11, hoop X heading east

>>> play
Mon 8           Tue 9           Thu 11          Fri 12          Sat 13
. . . / X \ .   . . . / X \ .   . . . / > \ .   . . . / X v .   . . . / X \ .
. T . . . / .   . T . . . / .   . T . . . / .   . T . . . / .   . > . . . < .
. . . v . . .   . . . Y . . .   . . . Y . . .   . . . Y . . .   . . . Y . . .
~ . . C . . .   ~ . . @ . . .   ~ . . C . . .   ~ . . C . . .   ~ . . C . . .
~ ~ . . . . .   ~ ~ . . . . .   ~ ~ . . . . .   ~ ~ . . . . .   ~ ~ . . . . .

Sun 14          Mon 15          Tue 16          Wed 17
. . . / X \ .   . . . / X \ .   . . . > X \ .   . . . / o \ .
. T > . < / .   . T . * . / .   . T . . . / .   . T . . . / .
. . . Y . . .   . . . Y . . .   . . . o . . .   . . . Y . . .
~ . . C . . .   ~ . . C . . .   ~ . . C . . .   ~ . . C . . .
~ ~ . . . . .   ~ ~ . . . . .   ~ ~ . . . . .   ~ ~ . . . . .

^ > v < a ball   * a knock   2 two balls   o going in   @ the catch

Mon 8   Ball 2 comes out of hoop Y heading south, from the future.
Tue 9   Ball 2 is caught.
Thu 11  Ball 3 comes out of hoop X heading east, from the future.
Sat 13  Ball 1 is thrown east.
Mon 15  Ball 3 is knocked north at d2.
        Ball 1 is knocked south at d2.
Tue 16  Ball 1 goes into hoop Y heading south, bound for Mon 8.
Wed 17  Ball 3 goes into hoop X heading east, bound for Thu 11.

Arrivals from the future:
  Mon 8, hoop Y heading south: declared, and sent on Tue 16
  Thu 11, hoop X heading east: declared, and sent on Wed 17

The ball reaches the catcher.
YOU WIN! This history agrees with itself.
One of those balls was never thrown. It only exists because it sent itself.
Type yards to see which are left.

