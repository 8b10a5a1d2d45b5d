# Notes
README.md explains the words that are used here.

## Rules that must always hold
1. A package's pieces add up to its price, to the cent. After any changes, an uncanceled package's
   records and waiting pieces add up to its latest price.
2. A cancellation reverses exactly the pieces first exported, even if rates have since changed. It
   reverses each of the sale's records in order, including fees, credits and records of 0.00.
3. An ordinary single-item charge, even one of 0.00, keeps the old writer's bytes, sign character included.
4. An amount that's too large for a field loses no cent, of revenue or of VAT.
5. A credit leaves each piece at zero or more, with the VAT on what remains, at its first rate.
6. A package that's canceled or changed to 0.00 leaves no gross and no VAT on any date, category or rate.
7. A new night gives no record to a package's piece of 0.00, and at least one to any other piece, even if
   its VAT is 0.00. Leaving those out changes no total of gross or VAT, for any date, category or rate.
8. Nothing is exported or reversed twice, and no night is left out, even after a crash or a second run.
9. No file goes out unless the old reader accepts it with the right totals, and every difference from
   the old writer has an explanation.
10. A night that's already exported repeats and reconciles with its first files and report, whatever has
    since become of its stays, the rates, the prices or the program. README.md gives the one exception,
    which is the very first version's explanations.
11. Only `--first-night` starts new books, which it may do on any night. They've started once their journal
    has a night, even an unfinished one. After that, the option is only accepted for their first night,
    and only if every page is there and undamaged.
12. A run that's refused for a missing or misplaced `--first-night`, an option given twice, a wrong rates
    or prices file, a line break in a cell, a swapped page or a stray revenue file changes nothing in the
    books and starts none, and the corrected run then succeeds.
13. An interrupted export, the first night's included, is finished by running the same command again,
    and then reconciles. It's never taken for a swapped page.
14. No new night goes out while any page differs from the one that these books saved, within the limits
    that README.md gives. A night whose own page was swapped can't be repeated, finished or reconciled
    until the right page is back.

## Other rules
### Dividing and taxing
- A package is divided by the list prices that are given when it's sold, so later ones don't affect it.
- Meals and spa visits that don't spread evenly over a stay go on its earliest nights.
- In a package or a credit, a spare cent goes to the piece that lost most in rounding. On a tie, it goes
  to the earliest night, and then to room, meal and spa in that order.
- Half a cent of VAT rounds away from zero.
- A large amount or refund becomes records of 99,999.99, with its sign, and then a remainder. Its VAT is
  rounded once, on the whole, so one record's may be a cent from the VAT on that record alone.

### Canceling and changing
- A stay that's canceled exports no more pieces, and if it was sold earlier, not even tonight's. If the
  guest still owes something, use `change` instead.
- A sale from before the takeover isn't in the journal, so it can't be canceled. It's undone by posting
  a refund, which is taxed at tonight's rate.
- A package can be changed to the same price, and can be canceled later that night.
- A change with no nights left needs no list prices. One with nights left whose price is too low is
  refused with the lowest price allowed.
- A credit is shared among fees too, and a piece that took several records is one piece. The refunds are
  in the order that the pieces went out, and a share of 0.00 gets no record. Each record's VAT is
  whatever leaves its piece with the VAT on its remaining gross.

### The files and the report
- The layout in legacy/ is the controllers' layout.
- A file has the postings' records in their order, reversals and refunds included, and then the stays in
  progress in order of reference.
- The old writer is sent every sale and cancellation, however many there are, and cancels at the first
  price.
- A sale or a cancellation is listed as a difference unless its only record has the old writer's bytes.
  Every change is listed, even one with no record. A later night with no record isn't counted, but still
  needs rates.
- An explanation names only the categories and the first rates that its records have.
- A changed package's later nights and cancellation are explained by its first price and night, with a
  last line for its latest change.

### Refusals
- One bad posting refuses the whole night, for all hotels. So does a posting dated another night.
- A hotel can use a reference for only one sale, ever, even if that's canceled. Case matters.
- A line break is a CR or an LF. One in a cell is reported at the line where its row begins.
- A mistake within the rates or the prices is reported before any hotel that's in only one of them.
  Every such hotel is then named, with the file that lacks it.
- The loss of the journal's latest page is only noticed while that night's folder or the file `latest` is
  still there.
- Of several swapped pages, a new night's refusal names the earliest.
- A stray's name ends in `.rev`, in any mix of capitals. So `lis1.rev`, a hidden file or a folder can be
  one, but not what an interrupted export left behind. `reconcile` doesn't look inside subfolders, and
  `export` ignores strays.
