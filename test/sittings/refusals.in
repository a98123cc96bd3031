draft
put c4 #
throw 12 east
declare 7 X east
build
hint
put e3 ~
keep Wet
put e3 .
put a5 #
keep Dry
put e3 #
keep Dry
yard 11
keep Dry
yards
