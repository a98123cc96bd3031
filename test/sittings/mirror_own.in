yard 11
place c1 \
place e3 /
throw 12 east
declare 5 X south
play
mirror Zigzag
look
yards
