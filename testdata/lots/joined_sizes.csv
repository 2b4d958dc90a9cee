id,easting,northing,description
A,1000,1000,granite bound
B,1000,1660,cedar post
C,1000,1660.5,4-by-4 stone
D,1330,1660,locust post
E,1330.5,1660,2 ft. 6 in. stone
F,1330,1000,fence post
G,1330,999.5,4-by-4 post
