=== file bad.yards
title Short hop
. . . . . . .
. . . . . . .
. . . . . . .
. . . . . . .
T W C . . . #
hoop W -5
allow 0
throw 12 east
declare 8 W east

title Wishful
. . . . . . .
. . . . . C .
T . Z . Y . .
. . . . . . .
. . . . . . .
hoop Y 1
hoop Z -12
allow 2
place f3 /
throw 13 east
declare 4 Z east
=== run bad.yards
>>> yards
!!! catch-it: bad.yards: line 23 (Wishful): This yard's solution doesn't win.
