Puzzle 1: 2 clears, 1 flip, one answer

===============
B P P R G B G Y
R B G G P P P G
G P P B R B B P
R Y Y B P P R G
G P R P B B G Y
G Y P P B R B P
G . Y Y G P P R
Y . P P G R P R
---------------
1 2 3 4 5 6 7 8

Trigger: yellow in column 2
Other legal drops: 4 tried, 1 with a shorter cascade

drop yellow         1: yellow           2: purple, flip     finish
===============     ===============     ===============     ---------------
B P P R G B G Y     B P P R G B G Y     B P P R G B G Y     B . . . G B G Y
R B G G P P P G     R B G G P P P G     R B G G P P P G     R . . . P P P G
G P P B R B B P     G P P B R B B P     G P P B R B B P     G . . . R B B P
R Y Y B P P R G     R Y Y B P P R G     R Y Y B P P R G     R P P . P P R G
G P R P B B G Y     G P R P B B G Y     G P R * B B G Y     G B G R B B G Y
G Y P P B R B P     G * P P B R B P     G . * * B R B P     G P P G B R B P
G @ Y Y G P P R     G * * * G P P R     G . * * G P P R     G Y Y B G P P R
Y . P P G R P R     Y . P P G R P R     Y . . . G R P R     Y P R B G R P R
---------------     ---------------     ---------------     ===============
1 2 3 4 5 6 7 8     1 2 3 4 5 6 7 8     1 2 3 4 5 6 7 8     1 2 3 4 5 6 7 8
