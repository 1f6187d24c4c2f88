from,to,min_seconds,prices
NORTH,BRIDGE,120,00:00=2.00 07:00=4.00 09:00=2.00
BRIDGE,SOUTH,120,00:00=1.50 07:00=3.50 09:00=1.50
NORTH,VALLEY,360,1.00
VALLEY,SOUTH,360,1.25
SOUTH,PORT,180,2.00
