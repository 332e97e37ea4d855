B P . . . . Y G
R R G Y . . G P
Y G R B R Y P R
P R G R G B B B
B R R P R G G Y
R G P G B Y G Y
G P G G Y B P P
B P B P G P B R
