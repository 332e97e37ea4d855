Longest cascade: 1 clear, 0 flips, several answers

---------------
. . . . . . . B
. . . . . . . G
. . . . . . . Y
. . . . . . . R
. G G G . . . B
B R Y R . . . G
B Y R Y . . . Y
B R Y R . . . R
===============
1 2 3 4 5 6 7 8

Trigger: green in column 1
Other legal drops: 34 tried, 0 with a shorter cascade
Also an answer: blue in column 1, 1 clear
Also an answer: green in column 2, 1 clear
Also an answer: green in column 3, 1 clear
Also an answer: green in column 4, 1 clear

drop green          1: green            finish
---------------     ---------------     ---------------
. . . . . . . B     . . . . . . . B     . . . . . . . B
. . . . . . . G     . . . . . . . G     . . . . . . . G
. . . . . . . Y     . . . . . . . Y     . . . . . . . Y
. . . . . . . R     . . . . . . . R     . . . . . . . R
@ G G G . . . B     * * * * . . . B     . . . . . . . B
B R Y R . . . G     B R Y R . . . G     B R Y R . . . G
B Y R Y . . . Y     B Y R Y . . . Y     B Y R Y . . . Y
B R Y R . . . R     B R Y R . . . R     B R Y R . . . R
===============     ===============     ===============
1 2 3 4 5 6 7 8     1 2 3 4 5 6 7 8     1 2 3 4 5 6 7 8
