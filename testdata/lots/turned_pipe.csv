id,easting,northing,description
A,1000,1000,granite bound
B,1659.6,976.97,iron pipe
