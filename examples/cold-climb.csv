time_ms,charge_percent,temperature_c,drive_w,steering_w,cooling_w,heater_w
0,50,0,15000,300,0,5000
10000,50,0,90000,300,0,5000
14000,49.8,0,20000,900,0,5000
30000,49.6,1,58000,400,500,5000
60000,48.9,2,58000,400,500,5000
100000,48,3,-12000,600,0,5000
119900,48.1,3,0,0,0,5000
