id,easting,northing,description
A,1000,1000,granite bound
S,1000,1660,stake
O,1015,1660,white oak
P,1330,1672,iron pin 12’ north of a beech
Q,1330,1462,iron pipe
