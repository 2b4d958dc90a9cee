id,easting,northing,description
A,1000,1000,granite bound
B,1000,2320,stone pile
C,2320,2320,cedar post
D,2320.5,1000,white oak
