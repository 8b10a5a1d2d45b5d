#!/bin/sh
# Runs the built program, $PROGRAM, with the real C code on a real disk.
set -eu

printf 'hotel,since,room,meal,spa\nLIS1,2027-01-01,6,13,23\n' > rates.csv
printf 'hotel,since,room,meal,spa\nLIS1,2027-01-01,100,25,50\n' > prices.csv
cat > postings.csv <<END
night,hotel,reference,kind,amount,nights,rooms,meals,spa_visits
2027-01-08,LIS1,F-1,meal,-0.01,,,,
END

"$PROGRAM" export 2027-01-08 --books books --postings postings.csv --rates rates.csv --prices prices.csv > report
grep -q 'Differences: none' report
printf '%-43s\r\n' 'HLIS1  20270108' 'D20270108F-1         MEAL1300000000J000000}' \
  'T000001000000000000J000000000000{' | cmp - books/2027-01-08/LIS1.rev
