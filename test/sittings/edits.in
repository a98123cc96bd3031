yard 3
place f1 \
declare 5 X south
build
put f1 #
put c1 ~
put d5 T
allow 0
put g2 x -1
put a1 W -28
declare 2 W east
put g2 X 3
put a1 /
yard 3
draft
