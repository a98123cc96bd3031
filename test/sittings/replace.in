yard 11
throw 12 east
declare 8 W east
play
build
put b5 W -6
throw 13 east
keep Short hop
keep short hop
yards
yard 11
