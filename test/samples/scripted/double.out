Puzzle 1: 2 clears, 1 flip, one answer

===============
B Y R P G Y Y B
R R G R R G R Y
R Y B R G P P P
P R G B Y R R G
G R P R Y Y P P
R G P G R G P B
R G P B P B R Y
G R . G B R R B
---------------
1 2 3 4 5 6 7 8

Trigger: purple in column 3
Other legal drops: 4 tried, 0 with a shorter cascade

drop purple         1: purple, flip     2: RG               finish
===============     ===============     ---------------     ---------------
B Y R P G Y Y B     B Y R P G Y Y B     B Y . P G Y Y B     B . . . G Y Y B
R R G R R G R Y     R R G R R G R Y     R R . R R G R Y     R . . . R G R Y
R Y B R G P P P     R Y B R G P P P     R Y . R G P P P     R . . P G P P P
P R G B Y R R G     P R G B Y R R G     P * . B Y R R G     P . . R Y R R G
G R P R Y Y P P     G R * R Y Y P P     G * * * Y Y P P     G Y . R Y Y P P
R G P G R G P B     R G * G R G P B     R * * * R G P B     R R . B R G P B
R G P B P B R Y     R G * B P B R Y     R * B B P B R Y     R Y B B P B R Y
G R @ G B R R B     G R * G B R R B     G R G G B R R B     G R G G B R R B
---------------     ---------------     ===============     ===============
1 2 3 4 5 6 7 8     1 2 3 4 5 6 7 8     1 2 3 4 5 6 7 8     1 2 3 4 5 6 7 8
