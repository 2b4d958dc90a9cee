id,easting,northing,description
P,1000,1000,piñon
N,1000,1000,niche
T,1000,1000,palmetto
U,1000,1000,cactus
