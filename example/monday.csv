vehicle,gantry,time
CAR1,SOUTH,2027-01-04T08:05:00+01:00
VAN7,NORTH,2027-01-04T23:50:00+01:00
CAR1,NORTH,2027-01-04T08:00:00+01:00
CAR2,NORTH,2027-01-04T08:00:00+01:00
CAR1,NORTH,2027-01-04T08:00:02+01:00
CAR2,SOUTH,2027-01-04T08:01:00+01:00
CAR2,PORT,2027-01-04T17:00:00+01:00
