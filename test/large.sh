#!/bin/sh
# Fills a file to the most records that its trailer can count, and reverses them all the next night.
set -eu

printf 'hotel,since,room_vat,meal_vat,spa_vat\nLIS1,2027-01-01,6,13,23\n' > rates.csv
printf 'hotel,since,room,meal,spa\nLIS1,2027-01-01,100,25,50\n' > prices.csv

# The largest amount takes 10,001 records, so 99 of those and 9,900 small ones make 999,999.
# The arguments are the night, the number of small charges, the kind, amount and nights of the first
# 99 postings and of the small ones, and any further option.
export_night() {
  awk -v night="$1" -v count="$2" -v large="$3" -v small="$4" 'BEGIN {
    print "night,hotel,reference,kind,amount,nights,rooms,meals,spa_visits"
    for (i = 0; i < 99 + count; i++) print night ",LIS1,F-" i "," (i < 99 ? large : small) ",,,"
  }' > postings.csv
  "$PROGRAM" export "$1" --books books --postings postings.csv --rates rates.csv --prices prices.csv ${5-} > report
}

if export_night 2027-01-08 9901 room,999999999.99, meal,1.13, --first-night 2> error; then exit 1; fi
grep -q "can't hold more than 999,999 records" error
test ! -e books/2027-01-08

export_night 2027-01-08 9900 room,999999999.99, meal,1.13, --first-night
grep -q 'total  99000011186.01 ' report
test "$(tail -n 1 books/2027-01-08/LIS1.rev | cut -c 1-20)" = T999999990000111860A

export_night 2027-01-09 9900 cancel,, cancel,,
test "$(tail -n 1 books/2027-01-09/LIS1.rev | cut -c 1-20)" = T999999990000111860J
"$PROGRAM" reconcile 2027-01-09 --books books | cmp - report

# The largest packages are refunded in full, charged again as fees, and credited down to a cent.
# The arguments are the night, the postings' first cells, and the start of the trailer to expect.
export_packages() {
  head -n 1 postings.csv > packages.csv
  for i in $(seq 99); do echo "$1,LIS1,P-$i,$2,,,"; done >> packages.csv
  "$PROGRAM" export "$1" --books books --postings packages.csv --rates rates.csv --prices prices.csv > report
  test "$(tail -n 1 "books/$1/LIS1.rev" | cut -c 1-20)" = "$3"
}

export_packages 2027-01-10 package,999999999.99,1 T990099989999999990A
export_packages 2027-01-11 change,0,0 T990099989999999990J
export_packages 2027-01-12 change,999999999.99,0 T990099989999999990A
export_packages 2027-01-13 change,0.01,0 T990099989999999980K
"$PROGRAM" reconcile 2027-01-13 --books books | cmp - report

# Free packages have no records, so a night can have more postings than the old writer's file holds.
# Its 999,999 charges fill the new file. The books are new, as the references above are used again.
rm -r books
export_night 2027-01-14 999999 package,0,1 meal,1.13, --first-night
test "$(tail -n 1 books/2027-01-14/LIS1.rev | cut -c 1-20)" = T999999000011299988G
grep -q 'total  1129998.87  129999.87  1129998.87  129999.87$' report
grep -q "Postings with the old writer's bytes: 999999$" report
grep -q 'Differences: 99, adding up to gross 0.00, VAT 0.00$' report
