Puzzle 1: 1 clear, 0 flips, several answers

---------------
G . B B Y Y B R
G . B G R R Y G
G B Y B P G R Y
R B R Y R Y B B
G R B P P B Y G
R G R R P G B P
Y P B Y Y Y B P
G R G R G R R B
===============
1 2 3 4 5 6 7 8

Trigger: blue in column 2
Other legal drops: 4 tried, 0 with a shorter cascade
Also an answer: green in column 2, 1 clear

drop blue           1: blue             finish
---------------     ---------------     ---------------
G . B B Y Y B R     G . * * Y Y B R     G . . . Y Y B R
G @ B G R R Y G     G * * G R R Y G     G . . G R R Y G
G B Y B P G R Y     G * Y B P G R Y     G . Y B P G R Y
R B R Y R Y B B     R * R Y R Y B B     R . R Y R Y B B
G R B P P B Y G     G R B P P B Y G     G R B P P B Y G
R G R R P G B P     R G R R P G B P     R G R R P G B P
Y P B Y Y Y B P     Y P B Y Y Y B P     Y P B Y Y Y B P
G R G R G R R B     G R G R G R R B     G R G R G R R B
===============     ===============     ===============
1 2 3 4 5 6 7 8     1 2 3 4 5 6 7 8     1 2 3 4 5 6 7 8
