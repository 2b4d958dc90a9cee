id,easting,northing,description
P,1000,1000,piñon
