id,easting,northing,description
A,1000,1000,granite bound
B,1057.6047,7599.7486,stone
X,942.3793,7599.7485,stone
C,1067.6047,7600.9486,post
Y,1067.6047,7598.3486,post
D,1067.6047,6938.9486,iron pipe
