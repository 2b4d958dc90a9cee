id,easting,northing,description
A,1,2e3,stone
