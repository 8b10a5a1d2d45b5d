night,hotel,reference,kind,amount,nights,rooms,meals,spa_visits
2027-01-09,LIS1,F-1001,cancel,,,,,
2027-01-09,LIS1,P-2001,cancel,,,,,
2027-01-09,FNC1,F-1001,spa,61.00,,,,
