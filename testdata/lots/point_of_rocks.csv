id,easting,northing,description
A,1000,1000,granite bound
R,1000,1660,point of rocks
T,1264,1660,point of rocks
