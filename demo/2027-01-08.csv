night,hotel,reference,kind,amount,nights,rooms,meals,spa_visits
2027-01-08,LIS1,F-1001,room,120.00,,,,
2027-01-08,LIS1,F-1002,meal,-12.35,,,,
2027-01-08,LIS1,P-2001,package,499.99,3,1,6,1
2027-01-08,LIS1,F-1003,meal,135600.00,,,,
2027-01-08,FNC1,P-2001,package,250.00,2,1,4,0
