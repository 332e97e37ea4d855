Puzzle 1: 3 clears, 0 flips, one answer

---------------
. . . . . . . .
. . . . . . . .
. . . . . . . .
. . . . . . . .
. . . . . . . .
. . . . . R . .
. . . . Y R R .
. Y Y Y R G G G
===============
1 2 3 4 5 6 7 8

Trigger: green in column 8
Other legal drops: 39 tried, 8 with a shorter cascade

drop green          1: green            2: red              3: yellow
---------------     ---------------     ---------------     ---------------
. . . . . . . .     . . . . . . . .     . . . . . . . .     . . . . . . . .
. . . . . . . .     . . . . . . . .     . . . . . . . .     . . . . . . . .
. . . . . . . .     . . . . . . . .     . . . . . . . .     . . . . . . . .
. . . . . . . .     . . . . . . . .     . . . . . . . .     . . . . . . . .
. . . . . . . .     . . . . . . . .     . . . . . . . .     . . . . . . . .
. . . . . R . .     . . . . . R . .     . . . . . . . .     . . . . . . . .
. . . . Y R R @     . . . . Y R R *     . . . . Y * . .     . . . . . . . .
. Y Y Y R G G G     . Y Y Y R * * *     . Y Y Y * * * .     . * * * * . . .
===============     ===============     ===============     ===============
1 2 3 4 5 6 7 8     1 2 3 4 5 6 7 8     1 2 3 4 5 6 7 8     1 2 3 4 5 6 7 8

finish
---------------
. . . . . . . .
. . . . . . . .
. . . . . . . .
. . . . . . . .
. . . . . . . .
. . . . . . . .
. . . . . . . .
. . . . . . . .
===============
1 2 3 4 5 6 7 8
