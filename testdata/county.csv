id,easting,northing,description
M-101,5000.00,5000.00,iron pin at the fork of Mill Road
M-102,5933.90,5933.40,pile of stones
M-103,5650.00,5480.00,stone pile by the spring
M-104,6505.10,5603.10,"white oak, blazed"
M-105,6530.00,5646.70,red oak
M-106,6505.40,4778.60,iron pipe
M-107,6541.00,4778.40,iron pipe in concrete
M-108,5071.00,4778.00,cedar post
M-109,5010.00,6320.00,stone wall corner
