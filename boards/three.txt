. . . . . . . .
. . . . . . . .
. . . . . . . .
. . . . . . . .
. G P . . . . .
. R G Y . . . .
. R G P . . . B
Y R G P P . B B
