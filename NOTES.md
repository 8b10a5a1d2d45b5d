# Notes

## Rules that must always hold
1. A package's pieces add up to its price, to the cent. After any changes, an uncanceled package's
   records and waiting pieces add up to its latest price.
2. A cancellation reverses exactly the pieces first exported, even if rates have since changed. It
   reverses each of the sale's records in order, fees and credits included.
3. An ordinary single-item charge keeps the old writer's bytes, sign character included.
4. An amount that's too large for a field loses no cent, of revenue or of VAT.
5. Nothing is exported or reversed twice, and no night is left out, even after a crash or a second run.
6. No file goes out unless the old reader accepts it with the right totals, and every difference from
   the old writer has an explanation.
7. No export starts new books unless it's given `--first-night`.
8. A run that's refused for a missing or misplaced `--first-night`, an option given twice, a wrong rates
   or prices file, a line break in a cell, a swapped page or a stray revenue file changes nothing in the
   books and starts none, and the corrected run then succeeds.
9. An interrupted export, the first night's included, is finished by running the same command again,
   and then reconciles. It's never taken for a swapped page.
10. A credit leaves each piece at zero or more, with the VAT on what remains, at its first rate.
11. A package that's canceled or changed to 0.00 leaves no gross and no VAT on any date, category or rate.
12. A later change never alters an earlier night's files or report.
13. Leaving out records of 0.00 changes no total of gross or VAT, for any date, category or rate.
14. A night that's already exported repeats and reconciles with its first files and report, even if an
    earlier version gave it records of 0.00. The very first version's nights keep their files, and print
    the corrected explanations.
15. No new night goes out while any page differs from the one that these books saved, within the limits
    that README.md gives. A night whose own page was swapped can't be repeated, finished or reconciled
    until the right page is back.

## Other rules
- The layout in legacy/ is the controllers' layout.
- There are three tax categories: room, meal and spa, with one rate each for a hotel and night.
- A package is divided in proportion to list prices, with VAT included in both.
- A package is divided when it's sold, by the list prices then given for each of its nights. Each piece
  is taxed on its own night, at the rate given then.
- Meals and spa visits are spread evenly over a stay, with any left over on the earliest nights.
- A spare cent goes to the piece that lost most in rounding, and on a tie to the earliest night, and
  then to room, meal and spa in that order.
- A package's piece of 0.00 gets no record, even if an earlier version sold the stay. Any other piece
  does, even if its VAT is 0.00. A sale with no records still uses its reference, and can be changed or
  canceled. A night that an earlier version left unfinished is finished with its records of 0.00.
- A single charge of 0.00 keeps its record, and so does its cancellation. A cancellation reverses an
  earlier version's records of 0.00.
- The trailer, the report and the limit of 999,999 count only the records that are written. So a hotel
  may have more postings than that in a night, and the old writer is still sent them all.
- A package that's sold or canceled with no record is a difference, and one whose only record has the
  old writer's bytes isn't. A later night with no record isn't listed or counted, but still needs rates.
- An explanation names only the categories and the first rates that its records have, and says `nothing`
  if there's no record.
- Half a cent of VAT rounds away from zero. A refund with no VAT has a negative zero, as the old writer's has.
- A large amount becomes records of 99,999.99 and then a remainder. Its VAT is rounded once, on the
  whole, so one record's may be a cent from the VAT on that record alone.
- `cancel` undoes the whole sale, also in mid-stay: the nights that were exported are reversed, and the
  rest are never exported. If the guest still owes something, use `change` instead.
- A change drops the waiting pieces, tonight's included. Its balance is the new price less the gross of
  all the sale's records so far.
- With nights left, the balance is divided and exported like a package sold tonight, even if it's 0.00.
  A negative one is refused, with the lowest price allowed.
- With no nights left, a change needs no list prices. A balance of 0.00 makes no record, a positive one
  is a fee, which is one room piece with tonight's date and rate, and a negative one is a credit.
- A credit is shared among the exported pieces, fees included, in proportion to what remains of each
  after earlier credits. Spare cents go as in a package. A piece that took several records is one piece.
- Each share is a refund with its piece's date, category and first rate, in the order the pieces went
  out. A share of 0.00 gets no record, and a large one becomes records of -99,999.99 and then a
  remainder. Each record's VAT is whatever leaves its piece with the VAT on its remaining gross.
- A change is refused if the sale is unknown, canceled, a single charge, sold tonight or already changed
  tonight. Any other package can be changed, even after its stay has ended or to the same price, and can
  be canceled later that night.
- The old writer is sent nothing for a change, and cancels at the first price. Every change is listed as
  a difference, even if it has no record.
- A changed package's later nights and cancellation are explained by its first price and night, with a
  last line for its latest change. A cancellation that has the old writer's bytes is still no
  difference, so it has no such line.
- A sale from before the takeover isn't in the journal, so it can't be canceled. It's undone by posting
  a refund, which is taxed at tonight's rate.
- A reversal goes in the file of the night of the cancellation, but keeps the date of the record that it
  reverses. A stay that was sold earlier and is canceled tonight doesn't export tonight's pieces.
- A file has the postings' records in their order, and then stays in progress in order of reference.
- Every hotel that has rates for a night gets a file, even an empty one.
- A hotel can use a reference for only one sale, ever, even if that's canceled. Case matters.
- One bad posting refuses the whole night, for all hotels. So does a posting dated another night.
- A line break is a CR or an LF. One in a cell is reported at the line where its row begins. It also
  refuses a repeated or unfinished night's postings, which once mended must be the ones that went out.
  So a posting that an earlier version swallowed is left out of those, and goes in a later night.
- Postings come with no count or total.
- The rates file needs `room_vat`, `meal_vat` and `spa_vat`, and the prices file `room`, `meal` and `spa`.
  Neither set of names stands in for the other. Any further columns are ignored.
- A mistake within the rates or the prices is reported before any hotel that's in only one of them.
  Every such hotel is then named, with the file that lacks it.
- What an earlier version exported at a rate below 1% is still reversed or credited at that rate.
- New books may start on any night, with `--first-night`. After that, only the next night is accepted.
- Books have started once their journal has a night, even an unfinished one. A folder that's empty, or
  has only other things in it, hasn't started.
- Started books accept `--first-night` only for their first night, and only if every page of their
  journal is there and undamaged. They never need it.
- Exporting a night again rewrites its first bytes, whatever the rates and prices are now. It's refused
  if the postings differ. A late posting goes in a later night, with that night's date.
- A night's folder may be moved away once it's delivered. A lost or damaged journal stops new exports,
  and so does one that's restored from before the latest night. That's noticed as long as the night's
  folder or the file `latest` is still there.
- Of several swapped pages, a new night's refusal names the earliest. A damaged `fingerprints` stops
  both commands, until it's restored or moved away.
- A journal that has a night as both finished and unfinished, as a restored backup may, stops both
  commands until one of the two is removed.
- `reconcile` refuses a night whose folder has a name that ends in `.rev`, in any mix of capitals, and
  wasn't exported for that night. That includes `lis1.rev`, a hidden file and a folder, but not what an
  interrupted export left behind. It doesn't look inside subfolders. `export` ignores such names.
- A hotel's code is 1 to 6 capitals or digits, and a reference is 1 to 12 ASCII characters with no spaces.
- The limits are 999,999,999.99 for a posting, 0.01 to 999,999.99 for a list price, 99.99% for a rate,
  999 nights, 99,999 each of rooms, meals and spa visits in a package, and 999,999 records in a file.
  A hotel's sales and refunds in one night, counted without their signs and with packages in full,
  can't come to more than those records hold, which is 99,999,890,000.01. A change has a package's
  limits, so it counts there at its whole new price. Its 999 nights are the nights left.
