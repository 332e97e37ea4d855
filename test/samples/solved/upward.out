Longest cascade: 3 clears, 1 flip, one answer

===============
Y R G P P . B B
. R G P . . . B
. R G Y . . . .
. G P . . . . .
. . . . . . . .
. . . . . . . .
. . . . . . . .
. . . . . . . .
---------------
1 2 3 4 5 6 7 8

Trigger: red in column 1
Other legal drops: 39 tried, 5 with a shorter cascade

drop red            1: red              2: green            3: purple, flip
===============     ===============     ===============     ===============
Y R G P P . B B     Y * G P P . B B     Y * * P P . B B     Y . * * * . B B
@ R G P . . . B     * * G P . . . B     . . * P . . . B     . . . * . . . B
. R G Y . . . .     . * G Y . . . .     . . * Y . . . .     . . . Y . . . .
. G P . . . . .     . G P . . . . .     . . P . . . . .     . . . . . . . .
. . . . . . . .     . . . . . . . .     . . . . . . . .     . . . . . . . .
. . . . . . . .     . . . . . . . .     . . . . . . . .     . . . . . . . .
. . . . . . . .     . . . . . . . .     . . . . . . . .     . . . . . . . .
. . . . . . . .     . . . . . . . .     . . . . . . . .     . . . . . . . .
---------------     ---------------     ---------------     ---------------
1 2 3 4 5 6 7 8     1 2 3 4 5 6 7 8     1 2 3 4 5 6 7 8     1 2 3 4 5 6 7 8

finish
---------------
. . . . . . . .
. . . . . . . .
. . . . . . . .
. . . . . . . .
. . . . . . . .
. . . . . . . .
. . . . . . . B
Y . . Y . . B B
===============
1 2 3 4 5 6 7 8
