yard 2
mirror   Round the Other Side 
yards
yard 11
hint
solution
place b4 \
throw 13 west
declare 3 X west
play
