id,easting,northing,description
A,1000,1000,granite bound
P,1012.5,2320,iron pin 12.5 ft east of a white oak
Q,1660,2320,iron pin 2 rods south of a red oak
