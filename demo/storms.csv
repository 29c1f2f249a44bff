id,rain_mm
10-year,45
100-year,110
1000-year,190
