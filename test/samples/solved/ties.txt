---------------
. . . . . . . B
. . . . . . . G
. . . . . . . Y
. . . . . . . R
. G G G . . . B
B R Y R . . . G
B Y R Y . . . Y
B R Y R . . . R
===============
1 2 3 4 5 6 7 8
