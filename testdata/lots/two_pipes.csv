id,easting,northing,description
A,1000,1000,granite bound
B,1000,1660.5,iron pipe
C,1006,1659.7,iron pipe in concrete
D,1336,1659.7,cedar post
