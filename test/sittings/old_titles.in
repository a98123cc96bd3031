yard 11
mirror ​
mirror Seen
yard 12
mirror Caf�
yards
