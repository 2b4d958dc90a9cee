id,easting,northing,description
A,1000,1000,granite bound
S,1000,2320,stone
O,1013.2,2320,white oak
