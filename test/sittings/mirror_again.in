yard 11
solution
mirror Grandfather again
yard 12
solution
yards
