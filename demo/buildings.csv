id,basin,value,elevation_m,renewal
mill,Avon,450000,0,2027-04-01
bakery,Avon,220000,1,2027-06-15
school,Avon,1800000,2,2027-09-01
library,Avon,900000,4,2027-04-01
boathouse,Tyne,80000,0,2027-05-20
brewery,Tyne,2500000,1,2027-11-30
