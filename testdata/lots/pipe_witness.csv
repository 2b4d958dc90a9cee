id,easting,northing,description
A,1000,1000,granite bound
P,1015,2320,iron pipe
C,1660,2320,cedar post
