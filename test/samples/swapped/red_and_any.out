Puzzle 1: 2 clears, 0 flips, one answer

---------------
. . . . . . . .
. . . . . . . .
. . . . . . . .
. . . . . . . .
. G . . . . . .
. G R . . . . .
. G Y . . . . .
G Y Y R R R . .
===============
1 2 3 4 5 6 7 8

Trigger: yellow in column 4
Other legal drops: 39 tried, 7 with a shorter cascade

drop yellow         1: yellow           2: RG               finish
---------------     ---------------     ---------------     ---------------
. . . . . . . .     . . . . . . . .     . . . . . . . .     . . . . . . . .
. . . . . . . .     . . . . . . . .     . . . . . . . .     . . . . . . . .
. . . . . . . .     . . . . . . . .     . . . . . . . .     . . . . . . . .
. . . . . . . .     . . . . . . . .     . . . . . . . .     . . . . . . . .
. G . . . . . .     . G . . . . . .     . . . . . . . .     . . . . . . . .
. G R . . . . .     . G R . . . . .     . * . . . . . .     . . . . . . . .
. G Y @ . . . .     . G * * . . . .     . * . . . . . .     . . . . . . . .
G Y Y R R R . .     G * * R R R . .     * * * * * * . .     . . . . . . . .
===============     ===============     ===============     ===============
1 2 3 4 5 6 7 8     1 2 3 4 5 6 7 8     1 2 3 4 5 6 7 8     1 2 3 4 5 6 7 8
