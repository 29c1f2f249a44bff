id,rate
10-year,0.09
100-year,0.009
1000-year,1E-03
