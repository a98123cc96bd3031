yard 11
solution
next
solution
next
solution
