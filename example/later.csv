vehicle,gantry,time
VAN7,BRIDGE,2027-01-04T23:01:00Z
CAR2,SOUTH,2027-01-04T15:56:00Z
