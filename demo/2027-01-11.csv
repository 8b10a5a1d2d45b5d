night,hotel,reference,kind,amount,nights,rooms,meals,spa_visits
2027-01-11,LIS1,P-2002,change,110.00,0,,,
2027-01-11,LIS1,P-2003,change,490.00,3,,,
