id,easting,northing,description
A,1000,1000,granite bound
B,1000,340,stone pile
C,1330,1660,cedar post
