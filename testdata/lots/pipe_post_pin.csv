id,easting,northing,description
A,1000,1000,granite bound
B,1000,1660.5,iron pipe
C,1330,1660,cedar post
D,1330,1000.4,iron pin
