=== run my.yards
CATCH IT LAST TUESDAY
Get the ball to the catcher, in a history that agrees with itself.
Type help for the commands, and rules for the laws of time travel.

Yard 1 of 10: Last Tuesday
Your friend came round for a game of catch last Tuesday, and you were out.
Luckily, there's a hoop. To see what goes wrong, type throw 12 east, and then
play.

     a b c d e f g     T  you, who can throw on Fri 12, Sat 13 or Sun 14
  1  . . . . . . .     C  the catcher, who is only here on Tue 9
  2  . . . . . . .     X  a hoop, 7 days back
  3  . T . X . C .
  4  . . . . . . .
  5  . . . . . . .

Throw:      not chosen
Declared:   nothing

>>> build
Draft

     a b c d e f g     T  you, who can throw on Fri 12, Sat 13 or Sun 14
  1  . . . . . . .     C  the catcher, who is only here on Tue 9
  2  . . . . . . .     X  a hoop, 7 days back
  3  . T . X . C .
  4  . . . . . . .
  5  . . . . . . .

Throw:      not chosen
Declared:   nothing

>>> throw 12 east
Throw:      Fri 12, east
Declared:   nothing

>>> declare 7 X east
Throw:      Fri 12, east
Declared:   Sun 7, hoop X heading east

>>> keep ​ ​
Give a title that can be seen.

>>> keep Пруд
Kept as yard 11: Пруд

>>> put a1 ~
     a b c d e f g     T  you, who can throw on Fri 12, Sat 13 or Sun 14
  1  ~ . . . . . .     C  the catcher, who is only here on Tue 9
  2  . . . . . . .     X  a hoop, 7 days back
  3  . T . X . C .     ~  water
  4  . . . . . . .
  5  . . . . . . .

Throw:      Fri 12, east
Declared:   Sun 7, hoop X heading east

>>> keep Мост
Kept as yard 12: Мост

>>> keep Caf�
Kept as yard 13: Caf�

>>> keep Café
Kept as yard 14: Café

>>> keep Café
Kept as yard 15: Café

>>> keep 👩‍🚀
Kept as yard 16: 👩‍🚀

>>> keep ​Пруд
Kept as yard 17: ​Пруд

>>> yards
   1  Last Tuesday
   2  Round the pond
   3  Too far back
   4  Twice through
   5  The grandfather paradox
   6  A glancing blow
   7  Bank shot
   8  The ball from nowhere
   9  Two-way traffic
  10  Three's a crowd
  11  Пруд
  12  Мост
  13  Caf�
  14  Café
  15  Café
  16  👩‍🚀
  17  ​Пруд

=== run my.yards
CATCH IT LAST TUESDAY
Get the ball to the catcher, in a history that agrees with itself.
Type help for the commands, and rules for the laws of time travel.

Yard 1 of 17: Last Tuesday
Your friend came round for a game of catch last Tuesday, and you were out.
Luckily, there's a hoop. To see what goes wrong, type throw 12 east, and then
play.

     a b c d e f g     T  you, who can throw on Fri 12, Sat 13 or Sun 14
  1  . . . . . . .     C  the catcher, who is only here on Tue 9
  2  . . . . . . .     X  a hoop, 7 days back
  3  . T . X . C .
  4  . . . . . . .
  5  . . . . . . .

Throw:      not chosen
Declared:   nothing

>>> yards
>  1  Last Tuesday
   2  Round the pond
   3  Too far back
   4  Twice through
   5  The grandfather paradox
   6  A glancing blow
   7  Bank shot
   8  The ball from nowhere
   9  Two-way traffic
  10  Three's a crowd
  11  Пруд
  12  Мост
  13  Caf�
  14  Café
  15  Café
  16  👩‍🚀
  17  ​Пруд

>>> yard 11
Yard 11 of 17: Пруд

     a b c d e f g     T  you, who can throw on Fri 12, Sat 13 or Sun 14
  1  . . . . . . .     C  the catcher, who is only here on Tue 9
  2  . . . . . . .     X  a hoop, 7 days back
  3  . T . X . C .
  4  . . . . . . .
  5  . . . . . . .

Throw:      not chosen
Declared:   nothing

>>> yard 12
Yard 12 of 17: Мост

     a b c d e f g     T  you, who can throw on Fri 12, Sat 13 or Sun 14
  1  ~ . . . . . .     C  the catcher, who is only here on Tue 9
  2  . . . . . . .     X  a hoop, 7 days back
  3  . T . X . C .     ~  water
  4  . . . . . . .
  5  . . . . . . .

Throw:      not chosen
Declared:   nothing

