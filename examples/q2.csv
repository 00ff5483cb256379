Store,Title,Country,Month,Net
"Hum, Inc.",Tide,US,2025-Q2,910
Hum,TIDE (Live),DE,2025-06,99.9962
Hum,Tide,DE,2025-06-30,3.8E-3
