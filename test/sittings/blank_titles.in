mirror ​
mirror ﻿­ ⁠
mirror ㅤ
mirror ​​​​​​​​​​​​​​​​​​​​​​​​​​​​​​​​​​​​​​​​​
keep ​
yard 9
mirror ‍
mirror Other way
build
mirror ​
keep ​
yards
