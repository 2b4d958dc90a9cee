id,northing,easting,description
