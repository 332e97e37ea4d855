Puzzle 1: 5 clears, 1 flip, one answer

---------------
. . . . . . . .
. . . . . . . .
. . . . . . . .
. . . . . . . .
. . . . . R R .
R R Y Y P R Y .
G R Y P R Y Y G
R B R Y P P B Y
===============
1 2 3 4 5 6 7 8

Trigger: yellow in column 8
Other legal drops: 39 tried, 7 with a shorter cascade

drop yellow         1: yellow           2: red              3: purple, flip
---------------     ---------------     ---------------     ---------------
. . . . . . . .     . . . . . . . .     . . . . . . . .     . . . . . . . .
. . . . . . . .     . . . . . . . .     . . . . . . . .     . . . . . . . .
. . . . . . . .     . . . . . . . .     . . . . . . . .     . . . . . . . .
. . . . . . . .     . . . . . . . .     . . . . . . . .     . . . . . . . .
. . . . . R R .     . . . . . R R .     . . . . . . . .     . . . . . . . .
R R Y Y P R Y @     R R Y Y P R * *     R R Y Y P * . .     R R Y Y . . . .
G R Y P R Y Y G     G R Y P R * * G     G R Y P * * * G     G R Y * * . . G
R B R Y P P B Y     R B R Y P P B Y     R B R Y P P B Y     R B R Y * * B Y
===============     ===============     ===============     ===============
1 2 3 4 5 6 7 8     1 2 3 4 5 6 7 8     1 2 3 4 5 6 7 8     1 2 3 4 5 6 7 8

4: yellow           5: red              finish
===============     ===============     ===============
R R * * . . B G     * * * . . . B G     G B . . . . B G
G R * * . . . Y     G * . . . . . Y     R . . . . . . Y
R B R . . . . .     R B . . . . . .     . . . . . . . .
. . . . . . . .     . . . . . . . .     . . . . . . . .
. . . . . . . .     . . . . . . . .     . . . . . . . .
. . . . . . . .     . . . . . . . .     . . . . . . . .
. . . . . . . .     . . . . . . . .     . . . . . . . .
. . . . . . . .     . . . . . . . .     . . . . . . . .
---------------     ---------------     ---------------
1 2 3 4 5 6 7 8     1 2 3 4 5 6 7 8     1 2 3 4 5 6 7 8
