"ID","Easting","Northing","Description"

 A 1 , -0.5 , 12.3456789 , "oak, 24"" across"
B,1000000000,-1000000000,piñon