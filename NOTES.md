# Notes

## Open questions
SPEC.md is a brief, so these are decisions that the owner should confirm.

- **Is this the controllers' record layout?** No sample file or old source was given. The layout, the
  largest amount (99,999.99) and the old writer's habits were all made up here, in legacy/.
- **Is a package divided in proportion to list prices?** It is here, with VAT included in both. Any
  fixed split that a tax ruling sets for half or full board isn't applied.
- **What does canceling a package in mid-stay mean?** Here it undoes the whole sale: the nights that
  were exported are reversed, and the rest are never exported. What the guest still owes is posted
  again under a new reference.
- **How are sales from before the takeover canceled?** They aren't in the journal, so canceling one is
  refused. It can be posted as a refund, which is taxed at tonight's rate, as the old writer would.
- **Are three tax categories enough?** There are room, meal and spa, with one rate each for a hotel
  and night. Drinks that are taxed apart from meals have no category of their own.
- **Should starting new books take an option?** Now any empty or missing `--books` folder starts them.
  So a mistyped path, or a folder that's lost whole, gives files that reconcile but lack the stays in
  progress. With an option such as `--first-night`, those would be refused.
- **Should the rates and prices files be told apart?** They have the same columns, so if they're
  swapped and every price is under 100, a room at 95.00 is taxed at 95%. The rates file is also accepted
  as the prices. Other column names, or a list of the lawful rates, would stop both.
- **Should `reconcile` refuse other files in a night's folder?** It reads only the files that were
  exported, so it passes with a stray copy beside them, which the controllers might load too.
- **Can the postings come with a count or a total?** A file that was cut off at the end of a line is
  exported as if it were whole, and the night can't then be exported with the rest.

## Rules that must always hold
1. A package's pieces add up to its price, to the cent.
2. A cancellation reverses exactly the pieces first exported, even if rates have since changed.
3. An ordinary single-item charge keeps the old writer's bytes, sign character included.
4. An amount that's too large for a field loses no cent, of revenue or of VAT.
5. Nothing is exported or reversed twice, and no night is left out, even after a crash or a second run.
6. No file goes out unless the old reader accepts it with the right totals, and every difference from
   the old writer has an explanation.

## Other rules
- A package is divided when it's sold, by the list prices then given for each of its nights. Each piece
  is taxed on its own night, at the rate given then.
- Meals and spa visits are spread evenly over a stay, with any left over on the earliest nights.
- A spare cent goes to the piece that lost most in rounding, and on a tie to the earliest night, and
  then to room, meal and spa in that order. A piece of 0.00 still gets a record.
- Half a cent of VAT rounds away from zero. A refund with no VAT has a negative zero, as the old writer's has.
- A large amount becomes records of 99,999.99 and then a remainder. Its VAT is rounded once, on the
  whole, so one record's may be a cent from the VAT on that record alone.
- A reversal goes in the file of the night of the cancellation, but keeps the date of the record that it
  reverses. A stay that was sold earlier and is canceled tonight doesn't export tonight's pieces.
- A file has the postings' records in their order, and then stays in progress in order of reference.
- Every hotel that has rates for a night gets a file, even an empty one.
- A hotel can use a reference for only one sale, ever, even if that's canceled. Case matters.
- One bad posting refuses the whole night, for all hotels. So does a posting dated another night.
- A new books folder may start on any night. After that, only the next night is accepted.
- Exporting a night again rewrites its first bytes, whatever the rates and prices are now. It's refused
  if the postings differ. A late posting goes in a later night, with that night's date.
- A night's folder may be moved away once it's delivered. A lost or damaged journal stops new exports,
  and so does one that's restored from before the latest night. That's noticed as long as the night's
  folder or the file `latest` is still there.
- A journal that has a night as both finished and unfinished, as a restored backup may, stops both
  commands until one of the two is removed.
- A hotel's code is 1 to 6 capitals or digits, and a reference is 1 to 12 ASCII characters with no spaces.
- The limits are 999,999,999.99 for a posting, 0.01 to 999,999.99 for a list price, 99.99% for a rate,
  999 nights, 99,999 each of rooms, meals and spa visits in a package, and 999,999 records in a file.
  A hotel's sales and refunds in one night, counted without their signs and with packages in full,
  can't come to more than those records hold, which is 99,999,890,000.01.
