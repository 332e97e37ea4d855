B . . . G Y Y B
R . . . R G R Y
R . . P G P P P
P . . R Y R R G
G Y . R Y Y P P
R R . B R G P B
R Y B B P B R Y
G R G G B R R B
