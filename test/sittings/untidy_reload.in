yard 11
yard 12
mirror Mine
look
