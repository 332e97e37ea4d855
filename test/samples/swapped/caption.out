Puzzle 1: 3 clears, 2 flips, one answer

---------------
. . . . . . . .
. . . . . . . .
. . . . . . . .
. . . . . . . .
. . . . . . . .
. . P . . . . .
B B P P Y Y Y .
B P B Y P P P .
===============
1 2 3 4 5 6 7 8

Trigger: purple in column 8
Other legal drops: 39 tried, 8 with a shorter cascade

drop purple         1: purple, flip     2: purple, flip     3: YB
---------------     ---------------     ===============     ---------------
. . . . . . . .     . . . . . . . .     B B * * Y Y Y .     . . . . . . . .
. . . . . . . .     . . . . . . . .     B * * Y . . . .     . . . . . . . .
. . . . . . . .     . . . . . . . .     . . B . . . . .     . . . . . . . .
. . . . . . . .     . . . . . . . .     . . . . . . . .     . . . . . . . .
. . . . . . . .     . . . . . . . .     . . . . . . . .     . . . . . . . .
. . P . . . . .     . . P . . . . .     . . . . . . . .     . . . . . . . .
B B P P Y Y Y .     B B P P Y Y Y .     . . . . . . . .     * . . . . . . .
B P B Y P P P @     B P B Y * * * *     . . . . . . . .     * * * * * * * .
===============     ===============     ---------------     ===============
1 2 3 4 5 6 7 8     1 2 3 4 5 6 7 8     1 2 3 4 5 6 7 8     1 2 3 4 5 6 7 8

finish
---------------
. . . . . . . .
. . . . . . . .
. . . . . . . .
. . . . . . . .
. . . . . . . .
. . . . . . . .
. . . . . . . .
. . . . . . . .
===============
1 2 3 4 5 6 7 8
