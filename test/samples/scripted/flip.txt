B . . . G B G Y
R . . . P P P G
G . . . R B B P
R P P . P P R G
G B G R B B G Y
G P P G B R B P
G Y Y B G P P R
Y P R B G R P R
