id,easting,northing,description
A,1000,1000,granite bound
B,1000,1660,cedar stake
C,1013.2,1660,white oak
D,1330,1660,stone whence a beech bears north 10 links
E,1330,1666.6,beech
