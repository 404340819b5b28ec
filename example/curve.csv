date,target (af),lower
01-01,11000,9500
03-01,12500,11800
05-15,15000,13500
10-01,10000,8500
