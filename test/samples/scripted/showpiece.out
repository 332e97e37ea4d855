Puzzle 1: 9 clears, 2 flips, one answer

---------------
. . . . . . . .
. . B B . . . B
. . B P P P . Y
. B Y B B B . R
B Y P G G P G R
Y P G R R Y Y R
Y B R P P G Y G
P B B G R P B G
===============
1 2 3 4 5 6 7 8

Trigger: red in column 7
Other legal drops: 39 tried, 7 with a shorter cascade

drop red            1: red              2: yellow           3: green
---------------     ---------------     ---------------     ---------------
. . . . . . . .     . . . . . . . .     . . . . . . . .     . . . . . . . .
. . B B . . . B     . . B B . . . B     . . B B . . . .     . . B B . . . .
. . B P P P . Y     . . B P P P . Y     . . B P P P . .     . . B P P . . .
. B Y B B B @ R     . B Y B B B * *     . B Y B B B . .     . B Y B B P . .
B Y P G G P G R     B Y P G G P G *     B Y P G G P G B     B Y P G G B . .
Y P G R R Y Y R     Y P G R R Y Y *     Y P G R R * * *     Y P G R R P . B
Y B R P P G Y G     Y B R P P G Y G     Y B R P P G * G     Y B R P P * * *
P B B G R P B G     P B B G R P B G     P B B G R P B G     P B B G R P B *
===============     ===============     ===============     ===============
1 2 3 4 5 6 7 8     1 2 3 4 5 6 7 8     1 2 3 4 5 6 7 8     1 2 3 4 5 6 7 8

4: purple, flip     5: blue             6: RY               7: purple, flip
---------------     ===============     ===============     ===============
. . . . . . . .     * * * * P P B B     * * * P P P B B     * * * * * * B B
. . B B . . . .     Y Y * P B B . .     * P P B B B . .     . B G B B B . .
. . B P P . . .     Y P Y B G . . .     P B G G G . . .     . B B G G . . .
. B Y B B . . .     P B P G R . . .     . B * * * . . .     . . . G . . . .
B Y P G G P . .     . B G R R . . .     . . B G * . . .     . . . . . . . .
Y P G R R B . .     . . R G . . . .     . . . . . . . .     . . . . . . . .
Y B R * * * . .     . . B . . . . .     . . . . . . . .     . . . . . . . .
P B B G R * B B     . . . . . . . .     . . . . . . . .     . . . . . . . .
===============     ---------------     ---------------     ---------------
1 2 3 4 5 6 7 8     1 2 3 4 5 6 7 8     1 2 3 4 5 6 7 8     1 2 3 4 5 6 7 8

8: green            9: blue             finish
---------------     ---------------     ---------------
. . . . . . . .     . . . . . . . .     . . . . . . . .
. . . . . . . .     . . . . . . . .     . . . . . . . .
. . . . . . . .     . . . . . . . .     . . . . . . . .
. . . . . . . .     . . . . . . . .     . . . . . . . .
. . . . . . . .     . . . . . . . .     . . . . . . . .
. . . B . . . .     . . . . . . . .     . . . . . . . .
. B * * B . . .     . * . . . . . .     . . . . . . . .
. B B * * B B B     . * * * * * * *     . . . . . . . .
===============     ===============     ===============
1 2 3 4 5 6 7 8     1 2 3 4 5 6 7 8     1 2 3 4 5 6 7 8
