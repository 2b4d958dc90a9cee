id,easting,northing,description
A,1000,1000,granite bound
G,1000,1660,"26"" oak"
H,1660,1000,"24"" oak"
