id,easting,northing,description
A,1,2,stone
B,1,2,oak
A,3,4,post
