vehicle,gantry,time
VAN7,PORT,2027-01-04T23:09:00Z
CAR1,PORT,2027-01-04T07:09:00Z
CAR1,SOUTH,2027-01-04T07:05:00Z
VAN7,SOUTH,2027-01-04T23:05:00Z
