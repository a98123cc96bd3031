yards
yard 11
yard 12
