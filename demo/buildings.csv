id,basin,value,elevation_m
mill,Avon,450000,0
bakery,Avon,220000,1
school,Avon,1800000,2
library,Avon,900000,4
boathouse,Tyne,80000,0
brewery,Tyne,2500000,1
