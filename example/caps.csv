vehicle,cap
*,8.00
VAN7,20.00
