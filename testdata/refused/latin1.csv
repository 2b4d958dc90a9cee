id,easting,northing,description
A,1,2,piñon
