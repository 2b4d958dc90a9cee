id,easting,northing,description
A,1000,1000,granite bound
R,1660,1000,1/2 inch rebar
W,1660,1660,24 inch white oak
O,1000,2320,24 inch red oak
