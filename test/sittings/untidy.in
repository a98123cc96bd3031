yard 11
mirror There and back
mirror There and back
mirror There and back
solution
yard 1
build
throw 12 east
declare 7 X east
keep Mine
keep Mine
put a1 #
keep Mine
yards
