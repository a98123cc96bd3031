yard 11
hint
solution
place f1 \
throw 12 east
declare 5 X east
play
yards
