yard 11
hint
solution
yard 4
mirror Twice through
yard 12
solution
yards
