=== run
CATCH IT LAST TUESDAY
Get the ball to the catcher, in a history that agrees with itself.
Type help for the commands, and rules for the laws of time travel.

Yard 1 of 10: Last Tuesday
Your friend came round for a game of catch last Tuesday, and you were out.
Luckily, there's a hoop. To see what goes wrong, type throw 12 east, and then
play.

     a b c d e f g     T  you, who can throw on Fri 12, Sat 13 or Sun 14
  1  . . . . . . .     C  the catcher, who is only here on Tue 9
  2  . . . . . . .     X  a hoop, 7 days back
  3  . T . X . C .
  4  . . . . . . .
  5  . . . . . . .

Throw:      not chosen
Declared:   nothing

>>> draft
There's no draft yet. Type build to start one.

>>> put c4 #
That only works in the draft. Type build or draft.

>>> throw 12 east
Throw:      Fri 12, east
Declared:   nothing

>>> declare 7 X east
Throw:      Fri 12, east
Declared:   Sun 7, hoop X heading east

>>> build
Draft

     a b c d e f g     T  you, who can throw on Fri 12, Sat 13 or Sun 14
  1  . . . . . . .     C  the catcher, who is only here on Tue 9
  2  . . . . . . .     X  a hoop, 7 days back
  3  . T . X . C .
  4  . . . . . . .
  5  . . . . . . .

Throw:      Fri 12, east
Declared:   Sun 7, hoop X heading east

>>> hint
That doesn't work in the draft.

>>> put e3 ~
     a b c d e f g     T  you, who can throw on Fri 12, Sat 13 or Sun 14
  1  . . . . . . .     C  the catcher, who is only here on Tue 9
  2  . . . . . . .     X  a hoop, 7 days back
  3  . T . X ~ C .     ~  water
  4  . . . . . . .
  5  . . . . . . .

Throw:      Fri 12, east
Declared:   Sun 7, hoop X heading east

>>> keep Wet
Only a draft whose plan wins can be kept.

>>> put e3 .
     a b c d e f g     T  you, who can throw on Fri 12, Sat 13 or Sun 14
  1  . . . . . . .     C  the catcher, who is only here on Tue 9
  2  . . . . . . .     X  a hoop, 7 days back
  3  . T . X . C .
  4  . . . . . . .
  5  . . . . . . .

Throw:      Fri 12, east
Declared:   Sun 7, hoop X heading east

>>> put a5 #
     a b c d e f g     T  you, who can throw on Fri 12, Sat 13 or Sun 14
  1  . . . . . . .     C  the catcher, who is only here on Tue 9
  2  . . . . . . .     X  a hoop, 7 days back
  3  . T . X . C .     #  a post
  4  . . . . . . .
  5  # . . . . . .

Throw:      Fri 12, east
Declared:   Sun 7, hoop X heading east

>>> keep Dry
Kept as yard 11: Dry

>>> put e3 #
     a b c d e f g     T  you, who can throw on Fri 12, Sat 13 or Sun 14
  1  . . . . . . .     C  the catcher, who is only here on Tue 9
  2  . . . . . . .     X  a hoop, 7 days back
  3  . T . X # C .     #  a post
  4  . . . . . . .
  5  # . . . . . .

Throw:      Fri 12, east
Declared:   Sun 7, hoop X heading east

>>> keep Dry
Only a draft whose plan wins can be kept.

>>> yard 11
Yard 11 of 11: Dry

     a b c d e f g     T  you, who can throw on Fri 12, Sat 13 or Sun 14
  1  . . . . . . .     C  the catcher, who is only here on Tue 9
  2  . . . . . . .     X  a hoop, 7 days back
  3  . T . X . C .     #  a post
  4  . . . . . . .
  5  # . . . . . .

Throw:      not chosen
Declared:   nothing

>>> keep Dry
That only works in the draft. Type build or draft.

>>> yards
   1  Last Tuesday
   2  Round the pond
   3  Too far back
   4  Twice through
   5  The grandfather paradox
   6  A glancing blow
   7  Bank shot
   8  The ball from nowhere
   9  Two-way traffic
  10  Three's a crowd
> 11  Dry

