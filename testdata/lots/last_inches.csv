id,easting,northing,description
A,1000,1000,granite bound
B,1000,1660,white oak
C,1330,1660,iron pipe
D,1330.5,1660,pipe
