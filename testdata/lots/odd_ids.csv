id,easting,northing,description
A,1000,1000,granite bound
T4 R2,1000,1660.5,brass cap
"17,2",1330,1660,railroad spike
D,1330,1000.4,iron pin
