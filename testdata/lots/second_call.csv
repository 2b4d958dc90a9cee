id,easting,northing,description
A,1000,1000,granite bound
B,1000,1660,post
C,1330,1660,stake
D,1330,1462,cedar post
F,1924,1462,stone
