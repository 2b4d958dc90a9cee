id,easting,northing,description
A,1000,1000,granite bound
P,1000,1660,iron pipe
Q,1330,1660,iron pipe 3 feet long
R,1000,1990,iron pipe 4 feet north of a beech
