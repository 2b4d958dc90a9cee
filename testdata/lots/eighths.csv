id,easting,northing,description
A,1000,1000,granite bound
B,1000,1660,⅝ inch pipe
C,1000,1660.5,steel rebar
D,1330,1660.5,5⁄8 inch rebar
E,1330.5,1660.5,iron pipe
F,1330.5,1000.5,"⅝"" rebar"
G,1330.5,1000,"5/8"" rebar"
