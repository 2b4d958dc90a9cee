id,easting,northing,description
A,1000000000.1,2,stone
