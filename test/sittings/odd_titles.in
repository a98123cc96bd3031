build
throw 12 east
declare 7 X east
keep ​ ​
keep Пруд
put a1 ~
keep Мост
keep Caf�
keep Café
keep Café
keep 👩‍🚀
keep ​Пруд
yards
