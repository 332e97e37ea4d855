G . . . Y Y B R
G . . G R R Y G
G . Y B P G R Y
R . R Y R Y B B
G R B P P B Y G
R G R R P G B P
Y P B Y Y Y B P
G R G R G R R B
