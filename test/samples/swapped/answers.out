Puzzle 1: 1 clear, 0 flips, several answers

---------------
. . . . . . . .
. . . . . . . .
. . . . . . . .
. . . . . . . .
. . . . . . . .
. . . . . . . .
. . B B B . . .
Y Y Y G G G Y Y
===============
1 2 3 4 5 6 7 8

Trigger: blue in column 2
Other legal drops: 39 tried, 0 with a shorter cascade
Also an answer: yellow in column 1, 1 clear
Also an answer: yellow in column 2, 1 clear
Also an answer: blue in column 3, 1 clear
Also an answer: blue in column 4, 1 clear
Also an answer: blue in column 5, 1 clear
Also an answer: green in column 6, 1 clear
Also an answer: blue in column 6, 1 clear

drop blue           1: blue             finish
---------------     ---------------     ---------------
. . . . . . . .     . . . . . . . .     . . . . . . . .
. . . . . . . .     . . . . . . . .     . . . . . . . .
. . . . . . . .     . . . . . . . .     . . . . . . . .
. . . . . . . .     . . . . . . . .     . . . . . . . .
. . . . . . . .     . . . . . . . .     . . . . . . . .
. . . . . . . .     . . . . . . . .     . . . . . . . .
. @ B B B . . .     . * * * * . . .     . . . . . . . .
Y Y Y G G G Y Y     Y Y Y G G G Y Y     Y Y Y G G G Y Y
===============     ===============     ===============
1 2 3 4 5 6 7 8     1 2 3 4 5 6 7 8     1 2 3 4 5 6 7 8
