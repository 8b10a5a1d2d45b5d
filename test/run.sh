#!/bin/sh
# Runs the built program, $PROGRAM, with the real C code on a real disk.
set -eu

printf 'hotel,since,room_vat,meal_vat,spa_vat\nLIS1,2027-01-01,6,13,23\n' > rates.csv
printf 'hotel,since,room,meal,spa\nLIS1,2027-01-01,100,25,50\n' > prices.csv
cat > postings.csv <<END
night,hotel,reference,kind,amount,nights,rooms,meals,spa_visits
2027-01-08,LIS1,F-1,meal,-0.01,,,,
END

export_night() {
  "$PROGRAM" export "$1" --books books --postings "$2" --rates rates.csv --prices prices.csv ${3-} > report
}

# Neither a missing folder nor an empty one starts books unasked.
if export_night 2027-01-08 postings.csv 2> error; then exit 1; fi
grep -q 'no books in books, .* --first-night' error
test ! -e books
mkdir books
if export_night 2027-01-08 postings.csv 2> error; then exit 1; fi
grep -q 'no books in books, .* --first-night' error
rmdir books

export_night 2027-01-08 postings.csv --first-night
grep -q 'Differences: none' report
printf '%-43s\r\n' 'HLIS1  20270108' 'D20270108F-1         MEAL1300000000J000000}' \
  'T000001000000000000J000000000000{' | cmp - books/2027-01-08/LIS1.rev

# Every stray is named, however many there are, and even if its name isn't UTF-8.
for i in $(seq 2000); do : > "books/2027-01-08/LIS1 - Copy ($i).rev"; done
: > "books/2027-01-08/LIS1 - C$(printf '\363')pia.rev"
if "$PROGRAM" reconcile 2027-01-08 --books books > report 2> error; then exit 1; fi
test ! -s report
test "$(grep -o 'LIS1 - C' error | wc -l)" -eq 2001
rm books/2027-01-08/'LIS1 - C'*
"$PROGRAM" reconcile 2027-01-08 --books books > report

# Delivered files may be moved away, but the journal's first night still can't go missing unnoticed.
head -n 1 postings.csv > quiet.csv
export_night 2027-01-09 quiet.csv
rm -r books/2027-01-08
export_night 2027-01-10 quiet.csv
rm books/journal/2027-01-08
if export_night 2027-01-11 quiet.csv 2> error; then exit 1; fi
grep -q 'the journal has lost 2027-01-08' error

# README.md's steps recover from the loss of the whole journal, and --first-night alone doesn't.
rm -r books/journal
if export_night 2027-01-08 postings.csv --first-night 2> error; then exit 1; fi
grep -q 'the journal has lost' error
mkdir delivered
mv books/latest books/2027-* delivered
export_night 2027-01-08 postings.csv --first-night
export_night 2027-01-09 quiet.csv
cmp books/2027-01-09/LIS1.rev delivered/2027-01-09/LIS1.rev

# A page from trial books is refused. With no backup of the right one, its night is treated as lost.
mv books real
export_night 2027-01-08 postings.csv --first-night
sed 's/2027-01-08,LIS1,F-1/2027-01-09,LIS1,F-2/' postings.csv > trial.csv
export_night 2027-01-09 trial.csv
mv books trial
mv real books
cp trial/journal/2027-01-09 books/journal
if export_night 2027-01-10 quiet.csv 2> error; then exit 1; fi
grep -q 'the journal stops fitting at 2027-01-09' error
rm -r books/journal/2027-01-09 books/2027-01-09 books/latest
export_night 2027-01-09 quiet.csv
export_night 2027-01-10 quiet.csv
