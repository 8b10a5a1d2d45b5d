# Reviews

## 2027-01-08, at b56efb5
No bug was found.

### For the owner to decide
Each of these was seen with the built program. None breaks a stated rule, but each could hurt.

1. **Should an input file have to end with a line break?** One that's cut off inside its last cell is
   accepted. With the last two bytes of demo/rates.csv cut off, FNC1's spa charge of 61.00 on 2027-01-09
   goes out at 2%, with VAT of 1.20 and not 11.00. It reconciles, and exporting again with the whole file
   keeps the 1.20. A list price, or a package's spa visits, can be cut in the same way. README.md warns
   only of postings that are cut at the end of a line.
2. **Should a journal page from another copy of the books be refused?** The proofs suppose that the
   journal holds what earlier runs saved, and such a page passes for this one's. Export the demo's first
   three nights. Replace journal/2027-01-09 with that of a trial run which had the same first night and
   no postings on the 9th. The export of the 11th then succeeds, and sends 154.87 for P-2001, which was
   canceled on the 9th. Likewise, with a first page that was made at 9%, F-1001's VAT of 6.79 is reversed
   as 9.91.
3. **Should a cell be allowed to span lines?** If the postings have an extra column of notes, and two
   rows in turn have just a ditto mark (`"`) there, the second posting is read as part of the first one's
   note. It's left out with no warning. That's how CSV is meant to be read, but no column that the
   program uses can hold a line break.
4. **Should a rate between 0% and 1% be refused?** Rates of `0.06,0.13,0.23`, as a spreadsheet may save
   percentages, are taken as 0.06%, 0.13% and 0.23%, and the night goes out.
5. **The two open questions in NOTES.md still stand.** A spa charge of 0.00 and its cancellation each get
   a record. Canceling a free stay, whose first night the previous version exported, gives three records
   of 0.00. The ticket asks for none, but SPEC.md's rules call for them.

### What was tried
- 400 random histories of 12 nights, against a new model that shares no code with the program. Every
  file's bytes, and every difference and explanation, agreed. They had ties, prices of a few cents and of
  0.00, amounts at a field's limit, changes, fees, credits, cancellations, new rates, leap days and a
  year's end. About half began with one or two earlier versions. Each night was then reconciled and repeated.
- About 90 odd inputs: numbers, references, quotes, encodings, line ends, repeated columns, a file given
  twice over, and a revenue file as the postings.
- 120 runs killed at random and run again, 30 races of three runs, and a report that can't be printed.
- Cut, swapped and lost files, README.md's recovery of a lost night, books inside books, and links. A link
  to the books or to an input works. One that leads out of the books is refused, with exit code 2.
- The limits. 999,999 records with two free stays took 4 s and 1 GB, and one more record is refused.
  Crediting 99 of the largest packages took 2 s. With ten years of daily list prices, 5,000 two-week stays
  took 2 s, and 1,000 stays of 999 nights took 25 s. The years 0001 and 9999 work.
- Each sentence that README.md calls proved, against its claims. Two could mislead, and are corrected.
  "Nothing is exported twice" doesn't cover delivering a repeated night's files again, and "a known
  cause" is met by any package, whatever its amounts. The gap in 2 above is now stated there too.
