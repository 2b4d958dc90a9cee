id,easting,northing,description
,1,2,stone
