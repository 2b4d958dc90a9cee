id,easting,northing,description
N,1000,1000,monument no. 12
"1,024",5000,5000,iron pin
