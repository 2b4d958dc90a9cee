id,easting,northing,description
A,1000,1000,granite bound
B,964.31,1659.03,stone pile
C,1623.46,1692.42,white oak
D,1658,1033.32,iron pipe
