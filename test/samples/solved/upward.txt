===============
Y R G P P . B B
. R G P . . . B
. R G Y . . . .
. G P . . . . .
. . . . . . . .
. . . . . . . .
. . . . . . . .
. . . . . . . .
---------------
1 2 3 4 5 6 7 8
