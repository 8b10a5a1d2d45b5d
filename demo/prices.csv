hotel,since,room,meal,spa
LIS1,2027-01-01,120,28.50,65
LIS1,2027-01-09,140,28.50,65
FNC1,2027-01-01,95,22,
