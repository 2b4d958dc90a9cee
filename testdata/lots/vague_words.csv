id,easting,northing,description
A,1000,1000,granite bound
P,1000,1660,iron pin found
S,1330,1660,marked stone
O,1330,1462,white oak
