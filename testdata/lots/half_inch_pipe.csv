id,easting,northing,description
A,1000,1000,granite bound
H,1000,1660,"½"" pipe"
P,1660,1000,pipe
