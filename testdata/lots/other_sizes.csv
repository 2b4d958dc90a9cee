id,easting,northing,description
A,1000,1000,granite bound
P,1000,1660,iron pipe
R,1000.5,1660,1/2 inch rebar
Q,1264,1660,3/4 inch pipe
