build
put a5 #
yard 5
place g5 /
throw 14 south
mirror Grandmother
look
yard 11
draft
