=== file wide.yards
title Short hop
. . . . . . .
. . . . . . .
. . . . . . . .
. . . . . . .
T W C . . . #
hoop W -5
allow 0
throw 12 east
declare 8 W east

title There and back
. . . . . . .
. . . . . C .
T . Z . Y . .
. . . . . . .
. . . . . . .
hoop Y 1
hoop Z -12
allow 2
place f3 /
throw 14 east
declare 4 Z east
=== run wide.yards
>>> yards
!!! catch-it: wide.yards: line 4 (Short hop): A picture has five rows of seven of . ~ # / \ T C W X Y Z, with spaces between.
