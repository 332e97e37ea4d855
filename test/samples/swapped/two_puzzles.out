Puzzle 1: 4 clears, 1 flip, one answer

---------------
. . . . . . . .
. . . . . . . .
. . . . . . . .
. . . . . . . .
. . . . . . . .
. . . . . P . .
. G G G R P P .
G R R R P G G G
===============
1 2 3 4 5 6 7 8

Trigger: green in column 8
Other legal drops: 39 tried, 8 with a shorter cascade

drop green          1: green            2: purple, flip     3: green
---------------     ---------------     ---------------     ===============
. . . . . . . .     . . . . . . . .     . . . . . . . .     * * * * R . . .
. . . . . . . .     . . . . . . . .     . . . . . . . .     . R R R . . . .
. . . . . . . .     . . . . . . . .     . . . . . . . .     . . . . . . . .
. . . . . . . .     . . . . . . . .     . . . . . . . .     . . . . . . . .
. . . . . . . .     . . . . . . . .     . . . . . . . .     . . . . . . . .
. . . . . P . .     . . . . . P . .     . . . . . . . .     . . . . . . . .
. G G G R P P @     . G G G R P P *     . G G G R * . .     . . . . . . . .
G R R R P G G G     G R R R P * * *     G R R R * * * .     . . . . . . . .
===============     ===============     ===============     ---------------
1 2 3 4 5 6 7 8     1 2 3 4 5 6 7 8     1 2 3 4 5 6 7 8     1 2 3 4 5 6 7 8

4: red              finish
===============     ===============
. * * * * . . .     . . . . . . . .
. . . . . . . .     . . . . . . . .
. . . . . . . .     . . . . . . . .
. . . . . . . .     . . . . . . . .
. . . . . . . .     . . . . . . . .
. . . . . . . .     . . . . . . . .
. . . . . . . .     . . . . . . . .
. . . . . . . .     . . . . . . . .
---------------     ---------------
1 2 3 4 5 6 7 8     1 2 3 4 5 6 7 8

Puzzle 2: 4 clears, 1 flip, one answer

---------------
. . . . . . . .
. . . . . . . .
. . . . . . . .
. . . . . . . .
. . . . . . . Y
. . . . . . . Y
. P P P . R R Y
. B B B P R Y R
===============
1 2 3 4 5 6 7 8

Trigger: blue in column 1
Other legal drops: 39 tried, 9 with a shorter cascade

drop blue           1: blue             2: purple, flip     3: yellow
---------------     ---------------     ---------------     ===============
. . . . . . . .     . . . . . . . .     . . . . . . . .     . . . . . R R *
. . . . . . . .     . . . . . . . .     . . . . . . . .     . . . . . R * *
. . . . . . . .     . . . . . . . .     . . . . . . . .     . . . . . . . *
. . . . . . . .     . . . . . . . .     . . . . . . . .     . . . . . . . R
. . . . . . . Y     . . . . . . . Y     . . . . . . . Y     . . . . . . . .
. . . . . . . Y     . . . . . . . Y     . . . . . . . Y     . . . . . . . .
. P P P . R R Y     . P P P . R R Y     . . . . . R R Y     . . . . . . . .
@ B B B P R Y R     * * * * P R Y R     . * * * * R Y R     . . . . . . . .
===============     ===============     ===============     ---------------
1 2 3 4 5 6 7 8     1 2 3 4 5 6 7 8     1 2 3 4 5 6 7 8     1 2 3 4 5 6 7 8

4: red              finish
===============     ===============
. . . . . * * *     . . . . . . . .
. . . . . * . .     . . . . . . . .
. . . . . . . .     . . . . . . . .
. . . . . . . .     . . . . . . . .
. . . . . . . .     . . . . . . . .
. . . . . . . .     . . . . . . . .
. . . . . . . .     . . . . . . . .
. . . . . . . .     . . . . . . . .
---------------     ---------------
1 2 3 4 5 6 7 8     1 2 3 4 5 6 7 8
