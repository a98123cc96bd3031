
TITLE  There and back 
. . . . . . .
.  .  .  .  .  C  .
T . Z . Y . .

. . . . . . .
. . . . . . .
hoop z -12
HOOP Y 1
Allow 2
declare 4 z e
THROW 14 E
place F3 /
