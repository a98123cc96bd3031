build
put a1 T
put d1 X -10
put e3 ~
allow 1
place f1 \
throw 12 east
declare 5 X east
play
keep   Round the Corner 
yards
