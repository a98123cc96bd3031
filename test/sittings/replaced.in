yards
yard 11
solution
next
solution
