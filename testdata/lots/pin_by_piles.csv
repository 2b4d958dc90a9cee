id,easting,northing,description
A,1000,1000,granite bound
B,976.9,1659.9,iron pin
E,1000,340,stone pile
F,977.5,1659.5,stone pile
C,1306.7,1671.7,cedar post
