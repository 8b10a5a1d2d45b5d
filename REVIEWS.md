# Reviews

The ticket "Five slips that send out wrong money with no warning" has since settled the first review's
points 2 to 5, and the second's 1, 2 and 4.

## 2027-01-08, at b56efb5
No bug was found.

### For the owner to decide
Each of these was seen with the built program. None breaks a stated rule, but each could hurt.

1. **Should an input file have to end with a line break?** One that's cut off inside its last cell is
   accepted. With the last two bytes of demo/rates.csv cut off, FNC1's spa charge of 61.00 on 2027-01-09
   goes out at 2%, with VAT of 1.20 and not 11.00. It reconciles, and exporting again with the whole file
   keeps the 1.20. A list price, or a package's spa visits, can be cut in the same way. README.md warns
   only of postings that are cut at the end of a line.
2. **Should a journal page from another copy of the books be refused?** The proofs suppose that the
   journal holds what earlier runs saved, and such a page passes for this one's. Export the demo's first
   three nights. Replace journal/2027-01-09 with that of a trial run which had the same first night and
   no postings on the 9th. The export of the 11th then succeeds, and sends 154.87 for P-2001, which was
   canceled on the 9th. Likewise, with a first page that was made at 9%, F-1001's VAT of 6.79 is reversed
   as 9.91.
3. **Should a cell be allowed to span lines?** If the postings have an extra column of notes, and two
   rows in turn have just a ditto mark (`"`) there, the second posting is read as part of the first one's
   note. It's left out with no warning. That's how CSV is meant to be read, but no column that the
   program uses can hold a line break.
4. **Should a rate between 0% and 1% be refused?** Rates of `0.06,0.13,0.23`, as a spreadsheet may save
   percentages, are taken as 0.06%, 0.13% and 0.23%, and the night goes out.
5. **The two open questions in NOTES.md still stand.** A spa charge of 0.00 and its cancellation each get
   a record. Canceling a free stay, whose first night the previous version exported, gives three records
   of 0.00. The ticket asks for none, but SPEC.md's rules call for them.

### What was tried
- 400 random histories of 12 nights, against a new model that shares no code with the program. Every
  file's bytes, and every difference and explanation, agreed. They had ties, prices of a few cents and of
  0.00, amounts at a field's limit, changes, fees, credits, cancellations, new rates, leap days and a
  year's end. About half began with one or two earlier versions. Each night was then reconciled and repeated.
- About 90 odd inputs: numbers, references, quotes, encodings, line ends, repeated columns, a file given
  twice over, and a revenue file as the postings.
- 120 runs killed at random and run again, 30 races of three runs, and a report that can't be printed.
- Cut, swapped and lost files, README.md's recovery of a lost night, books inside books, and links. A link
  to the books or to an input works. One that leads out of the books is refused, with exit code 2.
- The limits. 999,999 records with two free stays took 4 s and 1 GB, and one more record is refused.
  Crediting 99 of the largest packages took 2 s. With ten years of daily list prices, 5,000 two-week stays
  took 2 s, and 1,000 stays of 999 nights took 25 s. The years 0001 and 9999 work.
- Each sentence that README.md calls proved, against its claims. Two could mislead, and are corrected.
  "Nothing is exported twice" doesn't cover delivering a repeated night's files again, and "a known
  cause" is met by any package, whatever its amounts. The gap in 2 above is now stated there too.

## 2027-01-08, at 1396339
No bug was found. This review looked where the one above didn't, and the code hasn't changed since.

### For the owner to decide
Each of these was seen with the built program. The five above are still open.

1. **Should an option that's given twice be refused?** The last one wins, as in many commands, but here
   that can lose a hotel's night. Split demo/2027-01-08.csv by hotel, and export it with
   `--postings lis.csv --postings fnc.csv`. It succeeds with no warning, and LIS1's file is empty, where
   it should have 7 records and 135,897.90. The night reconciles, and exporting it again with all its
   postings is refused.
2. **Should a hotel that's in only one of the rates and prices files be pointed out?** A mistyped code
   is taken for another hotel, and the real one keeps its old row. Write `LISI` in demo/rates.csv's row
   for 2027-01-09, and LIS1's rooms on the 10th go out at 6% and not 7%, beside an empty LISI.rev. The
   same slip in demo/prices.csv leaves no such sign, and P-2001's first night gets 100.67 for its room,
   and not 94.34.
3. **Should an empty folder for a night count as a night that went out?** A nightly script may make
   books/2027-01-09 first, to keep the report there. The export, and reconciling any night, then stop
   with "the journal has lost 2027-01-09, so restore it from a backup". Nothing was lost, and no backup
   helps. The cure is to remove the folder, which the message doesn't say.
4. **Does rule 14 in NOTES.md cover the very first version's reports?** A night that 3761ad1 exported
   keeps its files, but its report now has the explanations as 59beb67 corrected them. For a spa charge
   of 999,999.99 at 23%, it gains "VAT of 186991.87 is too large for one field". The new words are the
   right ones, so the rule and README.md may just need that exception.
5. **Should README.md warn against going back to the previous version too?** It warns of the one before
   changes, which stops. But 033cecc accepts today's books without a word, gives a free stay's later
   night another report, and writes its records of 0.00 again from the next night on.

Two smaller things lose nothing. `--books books/.` is refused as "an invalid path", though `.` and
`books/./` work. And one Windows-1252 `ç` in an ignored column refuses the postings, with no line number.

### What was tried
- All 24 of the owner's cases, through the built program.
- Books from each of the four earlier versions that ended a job, with free, tiny and oversized packages.
  Each night was reconciled and repeated, and a credit was then exported. Only 4 above differed.
- The command line: 20 spellings of `--books`, all three inputs as pipes, closed standard streams, an
  empty environment, a link to the program, and a missing main.foreign.
- The books moved away or restored while an export waited for its rates, and the C code's process killed
  in six runs. Each run stopped with no file written, and the killed ones succeeded when run again.
- About 100 more inputs: extra columns named almost like real ones, numbers with exponents, spreadsheet
  dates, nulls, and references that look like numbers or formulas.
- 600 files with lines swapped, repeated, dropped or cut. Every one that differed failed to reconcile.
  The old writer and reader ran 300,000 random and damaged files under gcc's sanitizers, with no error.
- The report's words where rules meet, such as a free stay raised above a field's limit, and a fee, a
  credit and a cancellation over three rates.
- Size: 300,000 packages in a night took 3.5 s and 720 MB, and 2,000 hotels 1.2 s. After a year of 200
  year-long stays, the journal was 660 MB and a night took 2.2 s.
