id,easting,northing,description
A,1000,1000,granite bound
B,1000,1660,4x4 post
C,1033,1660,oak
D,1330,1660,stone
E,1330,1000,6x6 1/2 chain west of a beech
