hotel,since,room_vat,meal_vat,spa_vat
LIS1,2027-01-01,6,13,23
LIS1,2027-01-09,7,13,23
FNC1,2027-01-01,4,12,22
