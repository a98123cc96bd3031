=== file joined.yards
title Short hop
. . . . . . .
. . . . . . .
. . . . . . .
. . . . . . .
T W C . . . #
hoop W -5
allow 0
throw 12 east
declare 8 W east

title Short hop
. . . . . . .
. . . . . . .
. . . . . . .
. . . . . . .
T W C . . . #
hoop W -5
allow 0
throw 12 east
declare 8 W east
=== run joined.yards
>>> yards
!!! catch-it: joined.yards: line 12 (Short hop): An earlier yard has this title.
