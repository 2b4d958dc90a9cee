id,easting,northing,description
A,1000,1000,granite bound
B,972.15,1659.91,iron pin
C,976.98,1659.2,iron pin
D,1000,1660,iron pin
F,774.27,379.8,iron pin
G,1304.03,1672.45,white oak
