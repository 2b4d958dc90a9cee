id,easting,northing,description
A,1,000.5,2000,stone
