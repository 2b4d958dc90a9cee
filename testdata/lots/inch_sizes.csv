id,easting,northing,description
A,1000,1000,granite bound
P,1000,1660,iron pipe
C,1660,1000,2 in. cedar post
S,1660,1660,4 by 4 stone
