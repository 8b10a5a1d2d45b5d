night,hotel,reference,kind,amount,nights,rooms,meals,spa_visits
2027-01-10,LIS1,P-2002,package,390.00,3,,,
2027-01-10,LIS1,P-2003,package,260.00,2,,,
