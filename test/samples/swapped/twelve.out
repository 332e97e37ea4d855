Puzzle 1: 12 clears, 3 flips, one answer

---------------
. . . . . . . .
. . . . . R R R
. . P . P P B B
. R R R G B R G
Y Y G G P Y Y P
Y R P P Y R P P
R Y R P B P G G
R R G Y R R G R
===============
1 2 3 4 5 6 7 8

Trigger: purple in column 4
Other legal drops: 39 tried, 8 with a shorter cascade

drop purple         1: purple, flip     2: purple, flip     3: green
---------------     ---------------     ===============     ---------------
. . . . . . . .     . . . . . . . .     Y R R R G R R R     . . . . . . . .
. . . . . R R R     . . . . . R R R     Y Y G G P B B B     . . . . . . . .
. . P @ P P B B     . . * * * * B B     R R P P Y Y R G     . . . . . . R .
. R R R G B R G     . R R R G B R G     R Y R P B R Y *     . R R R G R B R
Y Y G G P Y Y P     Y Y G G P Y Y P     . R G Y R * * *     Y Y G G P B R B
Y R P P Y R P P     Y R P P Y R P P     . . . . . R G G     Y R P P Y Y Y *
R Y R P B P G G     R Y R P B P G G     . . . . . . G R     R Y R P B R * *
R R G Y R R G R     R R G Y R R G R     . . . . . . . .     R R G Y R R * R
===============     ===============     ---------------     ===============
1 2 3 4 5 6 7 8     1 2 3 4 5 6 7 8     1 2 3 4 5 6 7 8     1 2 3 4 5 6 7 8

4: red              5: purple, flip     6: red              7: yellow
---------------     ---------------     ===============     ===============
. . . . . . . .     . . . . . . . .     Y R R R G R R R     * R R R G R R R
. . . . . . . .     . . . . . . . .     Y Y G G Y B B B     * * G G Y B B B
. . . . . . . .     . . . . . . . .     * * * Y B Y Y R     . * G Y B Y Y R
. R R R G R . .     . R R R . . . .     * Y G . . . . .     . R . . . . . .
Y Y G G P B R .     Y Y G G G . . .     . R . . . . . .     . . . . . . . .
Y R P P Y Y B R     Y R * * * R R R     . . . . . . . .     . . . . . . . .
R Y R P B * * B     R Y R * Y B B B     . . . . . . . .     . . . . . . . .
R R G Y * * Y R     R R G Y B Y Y R     . . . . . . . .     . . . . . . . .
===============     ===============     ---------------     ---------------
1 2 3 4 5 6 7 8     1 2 3 4 5 6 7 8     1 2 3 4 5 6 7 8     1 2 3 4 5 6 7 8

8: red              9: green            10: blue            11: red
===============     ===============     ===============     ===============
. * * * G R R R     . . * * * R R R     . . . Y Y R R R     . . . Y Y * * *
. * G G Y B B B     . . * Y Y B B B     . . . . * * * *     . . . . . Y Y *
. . G Y B Y Y R     . . . . B Y Y R     . . . . . Y Y R     . . . . . . . .
. . . . . . . .     . . . . . . . .     . . . . . . . .     . . . . . . . .
. . . . . . . .     . . . . . . . .     . . . . . . . .     . . . . . . . .
. . . . . . . .     . . . . . . . .     . . . . . . . .     . . . . . . . .
. . . . . . . .     . . . . . . . .     . . . . . . . .     . . . . . . . .
. . . . . . . .     . . . . . . . .     . . . . . . . .     . . . . . . . .
---------------     ---------------     ---------------     ---------------
1 2 3 4 5 6 7 8     1 2 3 4 5 6 7 8     1 2 3 4 5 6 7 8     1 2 3 4 5 6 7 8

12: yellow          finish
===============     ===============
. . . * * * * .     . . . . . . . .
. . . . . . . .     . . . . . . . .
. . . . . . . .     . . . . . . . .
. . . . . . . .     . . . . . . . .
. . . . . . . .     . . . . . . . .
. . . . . . . .     . . . . . . . .
. . . . . . . .     . . . . . . . .
. . . . . . . .     . . . . . . . .
---------------     ---------------
1 2 3 4 5 6 7 8     1 2 3 4 5 6 7 8
