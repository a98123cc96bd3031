title ​
. . . . . . .
. . . . . . .
. . . . . . .
. . . . . . .
T W C . . . #
hoop W -5
allow 0
throw 12 east
declare 8 W east

title Caf�
. . . . . . .
. . . . . C .
T . Z . Y . .
. . . . . . .
. . . . . . .
hoop Y 1
hoop Z -12
allow 2
place f3 /
throw 14 east
declare 4 Z east
