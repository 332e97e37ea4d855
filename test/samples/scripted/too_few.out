Puzzle 1: 1 clear, 0 flips, one answer

---------------
B P B B . B Y G
R R G Y B B G P
Y G R B R Y P R
P R G R G B B B
B R R P R G G Y
R G P G B Y G Y
G P G G Y B P P
B P B P G P B R
===============
1 2 3 4 5 6 7 8

Trigger: blue in column 5
Other legal drops: 4 tried, 0 with a shorter cascade

drop blue           1: blue             finish
---------------     ---------------     ---------------
B P B B @ B Y G     B P * * * * Y G     B P . . . . Y G
R R G Y B B G P     R R G Y * * G P     R R G Y . . G P
Y G R B R Y P R     Y G R B R Y P R     Y G R B R Y P R
P R G R G B B B     P R G R G B B B     P R G R G B B B
B R R P R G G Y     B R R P R G G Y     B R R P R G G Y
R G P G B Y G Y     R G P G B Y G Y     R G P G B Y G Y
G P G G Y B P P     G P G G Y B P P     G P G G Y B P P
B P B P G P B R     B P B P G P B R     B P B P G P B R
===============     ===============     ===============
1 2 3 4 5 6 7 8     1 2 3 4 5 6 7 8     1 2 3 4 5 6 7 8
