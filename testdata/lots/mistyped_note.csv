id,easting,northing,description
A,1000,1000,granite bound
B,1000,1660,pipe
C,1000,1660.5,cedar post
D,1330,1660.5,stone
E,1330.5,1660.5,iron pin
