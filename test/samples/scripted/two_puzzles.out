Puzzle 1: 6 clears, 2 flips, one answer

---------------
. . . . . . . .
. . . . . . . .
. . . . . G . .
. . . . G G P P
. . . P B B Y P
. G . G Y Y G G
. G P P Y G B P
. G P G B G B B
===============
1 2 3 4 5 6 7 8

Trigger: green in column 3
Other legal drops: 39 tried, 9 with a shorter cascade

drop green          1: green            2: purple, flip     3: green
---------------     ---------------     ---------------     ===============
. . . . . . . .     . . . . . . . .     . . . . . . . .     . . . * * * P P
. . . . . . . .     . . . . . . . .     . . . . . . . .     . . . . B * Y P
. . . . . G . .     . . . . . G . .     . . . . . G . .     . . . . Y B G G
. . . . G G P P     . . . . G G P P     . . . . G G P P     . . . . Y Y B P
. . . P B B Y P     . . . P B B Y P     . . . . B B Y P     . . . . B G B B
. G @ G Y Y G G     . * * * Y Y G G     . . . * Y Y G G     . . . . . G . .
. G P P Y G B P     . * P P Y G B P     . . * * Y G B P     . . . . . . . .
. G P G B G B B     . * P G B G B B     . . * G B G B B     . . . . . . . .
===============     ===============     ===============     ---------------
1 2 3 4 5 6 7 8     1 2 3 4 5 6 7 8     1 2 3 4 5 6 7 8     1 2 3 4 5 6 7 8

4: YG               5: purple, flip     6: blue             finish
===============     ===============     ---------------     ---------------
. . . . B B P P     . . . . B B * *     . . . . . . . .     . . . . . . . .
. . . . * * * P     . . . . B . B *     . . . . . . . .     . . . . . . . .
. . . . * * * *     . . . . . . B *     . . . . . . . .     . . . . . . . .
. . . . B * B P     . . . . . . . B     . . . . . . . .     . . . . . . . .
. . . . . . B B     . . . . . . . .     . . . . . . . .     . . . . . . . .
. . . . . . . .     . . . . . . . .     . . . . . . . .     . . . . . . . .
. . . . . . . .     . . . . . . . .     . . . . * . * .     . . . . . . . .
. . . . . . . .     . . . . . . . .     . . . . * * * *     . . . . . . . .
---------------     ---------------     ===============     ===============
1 2 3 4 5 6 7 8     1 2 3 4 5 6 7 8     1 2 3 4 5 6 7 8     1 2 3 4 5 6 7 8

Puzzle 2: 6 clears, 2 flips, one answer

---------------
. . . . . . . .
. P . . . . . .
G P . . . . . .
G R . R . . . .
G P P R R . . .
Y G Y Y B P . .
R Y R B P P . .
R R B P B B B .
===============
1 2 3 4 5 6 7 8

Trigger: red in column 3
Other legal drops: 39 tried, 8 with a shorter cascade

drop red            1: red              2: purple, flip     3: green
---------------     ---------------     ---------------     ===============
. . . . . . . .     . . . . . . . .     . . . . . . . .     * * Y Y B P B .
. P . . . . . .     . P . . . . . .     . . . . . . . .     * Y R B P P . .
G P . . . . . .     G P . . . . . .     G * . . . . . .     * R B P B B . .
G R @ R . . . .     G * * * . . . .     G * . . . . . .     Y . . . . . . .
G P P R R . . .     G P P * * . . .     G * * . . . . .     R . . . . . . .
Y G Y Y B P . .     Y G Y Y B P . .     Y G Y Y B P . .     R . . . . . . .
R Y R B P P . .     R Y R B P P . .     R Y R B P P . .     . . . . . . . .
R R B P B B B .     R R B P B B B .     R R B P B B B .     . . . . . . . .
===============     ===============     ===============     ---------------
1 2 3 4 5 6 7 8     1 2 3 4 5 6 7 8     1 2 3 4 5 6 7 8     1 2 3 4 5 6 7 8

4: RY               5: purple, flip     6: blue             finish
===============     ===============     ---------------     ---------------
* * * * B P B .     . . B B B * B .     . . . . . . . .     . . . . . . . .
* * * B P P . .     . . . * * * . .     . . . . . . . .     . . . . . . . .
* . B P B B . .     . . . . B B . .     . . . . . . . .     . . . . . . . .
. . . . . . . .     . . . . . . . .     . . . . . . . .     . . . . . . . .
. . . . . . . .     . . . . . . . .     . . . . . . . .     . . . . . . . .
. . . . . . . .     . . . . . . . .     . . . . . . . .     . . . . . . . .
. . . . . . . .     . . . . . . . .     . . . . * . . .     . . . . . . . .
. . . . . . . .     . . . . . . . .     . . * * * * * .     . . . . . . . .
---------------     ---------------     ===============     ===============
1 2 3 4 5 6 7 8     1 2 3 4 5 6 7 8     1 2 3 4 5 6 7 8     1 2 3 4 5 6 7 8
