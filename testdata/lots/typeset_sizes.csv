id,easting,northing,description
A,1000,1000,granite bound
B,1000,1660,24–inch elm
C,1000,1660.5,white oak
D,1330,1660.5,cedar post
E,1330,1000.5,red oak
