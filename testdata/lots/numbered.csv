id,easting,northing,description
N,1000,1000,monument no. 12
