# Hotel Revenue Export Writer

Every night, a Portuguese hotel group sends its controllers a fixed-width revenue file for each hotel.
This program writes those files, in place of an older writer in C. It divides the price of a package,
such as three nights with meals, among its nights and tax categories without losing a cent, and it splits
amounts that are too large for a field. It then totals each file with the old C reader, and prints a
report that explains each difference from what the old writer would have written.

## A first run
You need Stet and a C compiler. From the top of the project, these commands build the program and export
the first two nights in demo/:

    stet build
    tmp/main export 2027-01-08 --books tmp/books --postings demo/2027-01-08.csv --rates demo/rates.csv --prices demo/prices.csv --first-night
    tmp/main export 2027-01-09 --books tmp/books --postings demo/2027-01-09.csv --rates demo/rates.csv --prices demo/prices.csv
    tmp/main reconcile 2027-01-09 --books tmp/books

`export` reads the night's *postings*, which are the sales, changes and cancellations from the front
desks, along with the hotels' VAT rates and list prices. It writes a file for each hotel, such as
tmp/books/2027-01-08/LIS1.rev, and prints the report. `reconcile` checks a night's files as they are now,
and prints the report again. On the demo's second night, the VAT on rooms rises and two sales are
canceled, so the report ends with these lines:

    Differences: 2, adding up to gross 309.74, VAT 13.71
      F-1001: gross 0.00, VAT 1.06
        The room VAT is reversed at 6.00%, as first exported. Tonight's rate is 7.00%, and the old writer uses only tonight's rates.
      P-2001: gross 309.74, VAT 12.65
        A canceled package of 499.99 reverses what was exported: room -94.34, meal -44.81, spa -51.10. The old writer reverses the whole price as a room.
        The room VAT is reversed at 6.00%, as first exported. Tonight's rate is 7.00%, and the old writer uses only tonight's rates.

If you move the program, keep the folder main.foreign beside it, since that has the C code.

## The words used here
- The *books* are the folder that `--books` names. They have a folder of revenue files for each night,
  the journal, and the two files `latest` and `fingerprints`.
- The *journal*, in the folder journal/, is the program's memory of what went out. It has one file for
  each night, which is called a *page*. Stays are continued, and cancellations are reversed, from it.
- The file `latest` has the date of the latest night, and `fingerprints` has a hash of each page. They
  show when a page has been lost, or has come from other books.
- A *piece* is what one sale earns on one night in one tax category, which is room, meal or spa. It's
  *waiting* until that night, and then goes out as *records*, which are the lines of a revenue file.

## The inputs
The three inputs are CSV files with a header row, as in demo/, and they must be UTF-8.

| File | Columns |
|-|-|
| rates | `hotel`, `since`, and the VAT percentages `room_vat`, `meal_vat` and `spa_vat`. A row holds until the hotel's next one. |
| prices | `hotel`, `since`, and the list prices `room`, `meal` and `spa`, for one room night, meal and spa visit, or nothing if it isn't offered. Its rows hold in the same way. |
| postings | `night`, `hotel`, `reference`, `kind`, `amount`, `nights`, `rooms`, `meals`, `spa_visits` |

| Kind | Meaning |
|-|-|
| `room`, `meal`, `spa` | A single-item charge of `amount`, which is negative for a refund. |
| `package` | A stay that begins tonight and costs `amount`. It has `rooms` (1 if empty) on each of its `nights`, and `meals` and `spa_visits` (0 if empty) in all. |
| `change` | Gives the package with this hotel and reference a new `amount` for its whole stay. `nights` are the nights left, counting tonight, and `rooms`, `meals` and `spa_visits` describe those as for a package. With 0 nights, the three are empty or 0. |
| `cancel` | Undoes the sale with this hotel and reference, fees and credits included. |

- Amounts are euros with VAT included, such as 28.50. A number has at most two decimal places and no mark
  for thousands, so 12.000 is refused.
- Write 6% as 6. A rate above 0 and below 1, such as 0.06, is refused in any row, in force or not.
- The rates and the prices must name the same hotels, whatever their rows' dates, so that a mistyped code
  is refused. A hotel that sells no packages needs a row with three empty prices, as in
  `OPO1,2027-01-01,,,`.
- Any further columns are ignored. But no cell may have a line break, even there or in the header, since
  two ditto marks (`"`) would join their rows into one. Quoted commas and doubled quotes are fine, so
  write a ditto mark as `""""`.

### Mistakes that go unnoticed
- An input that's cut off inside its last cell may be accepted, so a rate of 22 is read as 2.
- Postings come with no count or total, so a file that's cut off at the end of a line can't be noticed.
  Its missing postings go in the next night, with that night's date.
- A hotel keeps its old rate or price if its new row is left out, if that row's date is too late, or if
  its code is mistyped alike in both files. It also does if the code is mistyped as another of your
  hotels', which then gets that row.
- A date that's too early isn't noticed, and nor is a wrong number that's allowed, such as a rate of 60
  for 6.

## From night to night
Start new books with `--first-night`. No books are started without it, so a mistyped `--books` is refused.
Books that have started never need the option, and accept it only for repeating or finishing their first
night, so keep it out of a nightly script.

Export every night in turn, even one with no postings. Exporting a night again, with the same postings,
writes its first files and report again, whatever the rates and prices are now. Other postings are
refused, so a late posting goes in a later night, with that night's date.

Let the export make the night's folder. A folder that's made ahead of its export, say to hold the report,
gets the refusal "the journal has lost". Removing the empty folder cures it. Once you've delivered a
night's files, you may move its folder away.

`reconcile` refuses a night whose folder has a *stray*, which is a `.rev` file that wasn't exported, such
as `LIS1 - Copy.rev`. It names each one, so move them away and run it again.

Back up the books' journal/ and `fingerprints`. Never run an earlier version of the program on today's
books, though some versions accept them.

The exit code is 1 if something is refused or doesn't reconcile, and 2 for a wrong option or a file that
can't be read or written. An option that takes a value is wrong if it's given twice, so put all hotels'
postings in one file.

## Changing a stay
Post a `change` with the new price of the whole stay, and the nights left, counting tonight. On the
demo's third night, P-2002 is sold for three nights and P-2003 for two, and each exports 130.00. The
next day, the first guest leaves early and pays only 110.00, and the second stays two nights longer:

    2027-01-11,LIS1,P-2002,change,110.00,0,,,
    2027-01-11,LIS1,P-2003,change,490.00,3,,,

To try it, go on from the two nights above:

    tmp/main export 2027-01-10 --books tmp/books --postings demo/2027-01-10.csv --rates demo/rates.csv --prices demo/prices.csv
    tmp/main export 2027-01-11 --books tmp/books --postings demo/2027-01-11.csv --rates demo/rates.csv --prices demo/prices.csv

The report ends with these lines:

    Differences: 2, adding up to gross 100.00, VAT 6.55
      P-2002: gross -20.00, VAT -1.30
        The price is changed from 390.00 to 110.00, with room -20.00 tonight, and 0.00 on later nights. The old writer hears of no changes.
      P-2003: gross 120.00, VAT 7.85
        The price is changed from 260.00 to 490.00, with room 120.00 tonight, and 240.00 on later nights. The old writer hears of no changes.

What has gone out stays as it is, and the waiting pieces are dropped. The rest of the new price is
divided among the nights left, like a package sold tonight, so it can't be negative. With no nights
left, anything still owed is a fee, which is a room piece for tonight. Anything overpaid is a credit,
which is refunded from the exported pieces in proportion, with their own dates and first rates.

A package can be changed once on each night after its sale, even when its stay has ended.

## Records of 0.00
A package's pieces of 0.00 get no records, so a free stay puts nothing in the files. It still uses its
reference, and can be changed or canceled. The report leaves out a later night with no record, but
lists the sale, since the old writer has a line for it:

    FREE-1: gross 0.00, VAT 0.00
      A package of 0.00 has nothing tonight, and 0.00 on later nights. The old writer books it all tonight as a room.

A single charge of 0.00 keeps its record, as every ordinary charge has the old writer's bytes. A
cancellation reverses every record that went out, even one of 0.00.

## Limits and speed
- A hotel's code is 1 to 6 capitals or digits, and a reference is 1 to 12 ASCII characters with no spaces.
- A posting can be for up to 999,999,999.99, a list price is from 0.01 to 999,999.99, and a rate is at
  most 99.99%.
- A package has at most 999 nights, and 99,999 each of rooms, meals and spa visits. A change has the same
  limits for the nights that are left.
- A file holds 999,999 records. A hotel's sales and refunds in one night can't come to more than those
  records hold, which is 99,999,890,000.01. They're counted without their signs, with packages in full
  and with changes at their whole new price.

Each export reads the whole journal. After a year of 5,000 postings a night, that was 240 MB and a run
took 0.6 s. A night of 999,999 postings took 2.5 s and 1 GB of memory. Each night's page has every stay
in progress in full, so one stay of 999 nights with daily meals and spa visits adds about 27 MB.

## Recovering
### An interrupted export
Run the same command again. Until you do, the night may be *unfinished*, which means that it has its page
but perhaps not all its files, and the next night is refused.

### A lost or damaged journal
Restore the journal from a backup, and leave the files `latest` and `fingerprints` in place. They stop
exports if the backup is too old, or is from other books.

If there's no backup that's new enough, move `latest` and the lost nights' folders away, export
those nights again from their first inputs, and compare the files with the ones that were delivered.
If the books' first night is among those lost, move the whole books folder away and export every night
again, the first with `--first-night`. That option alone never gets past a lost or damaged journal.

A restored journal may have one night both as finished and as unfinished, which stops both commands until
you remove one of the two pages. A damaged `fingerprints` stops them until you restore it or move it away.

### A page from other books
If any page has been swapped for one that these books didn't save, a new night is refused:

    revenue: the journal stops fitting at 2027-01-09, since these books didn't save that page

That night can't be repeated, finished or reconciled either, though the others can. Put the right page
back, or remove the wrong one if these books never exported its night. If the right one is gone, move
that page and all later ones away, and recover those nights as lost ones.

A swap can't be told in these cases:
- The page has no fingerprint yet, as when `fingerprints` was lost, or was restored from before its night.
  Such pages get theirs with the next new night, as they are then. Until then, one is only refused if
  it's finished and later than the date in `latest`.
- `fingerprints` was copied from the other books too, and all the pages fit it.
- The page was forged to have the same hash, which has 64 bits and only guards against accidents.

If you're sure that a page that's refused is the right one, as when a wrong one got its fingerprint in
that first way, move `fingerprints` and `latest` away. The next new night takes all the pages as they are.

## Books from earlier versions
Books that an earlier version wrote go on working, and their packages can be changed or canceled. Don't go
back to any earlier version. Some take today's journal for damaged, and others accept it without a word
and then follow their older rules.

- A night that an earlier version exported keeps its files and report. The very first version's nights
  keep their files, but their reports have the explanations as those were later corrected.
- Some earlier versions gave records to a package's pieces of 0.00. Those records stay when their night is
  repeated or finished, and a cancellation reverses them, but the stay's later nights get none. If such a
  night is lost and exported anew, they're left out, so expect that when you compare the files.
- An earlier version's pages may have no fingerprints. They get them with the next new night, as they are
  then, so a swap before that isn't noticed.
- Inputs that you kept have to meet today's rules. So a lost night that went out at a rate between 0 and 1
  can't be exported anew at that rate. To repeat or finish a night in which ditto marks swallowed a
  posting, leave that posting out, and put it in a later night.
- A rates file with the old header, `hotel,since,room,meal,spa`, is refused, since it could be the prices.
  Add `_vat` to those three names, as in `hotel,since,room_vat,meal_vat,spa_vat`, and leave its rows as
  they are.

## What is proved, and what is only tested
### Proved
The rules below are proved for every input. All the proofs share these limits:
- They begin once the CSV files and the journal have been read, and end at the calls that save. They
  don't rule out a crash, such as running out of memory.
- They suppose that the journal holds what earlier runs saved in these books. Each page is proved to
  read back as it was written. Noticing a damaged page, or that the first or latest pages were lost, is
  only tested. A page from other books is noticed within the limits above.

These rules for dividing and taxing are proved in src/accounts.stet, stays.stet, packages.stet,
records.stet and tariff.stet:
- A package has one piece for each night and category that it includes, with its meals and spa visits
  spread evenly. The pieces add up to its price. None is negative, and each is less than a cent from its
  exact share by that hotel's list prices for each night. Which piece gets a spare cent is only tested.
- A single charge is one piece, for tonight and in its own category.
- A piece's records have its night and category, and the hotel's rate for that category on the night
  that they go out. They add up to its gross, and to its VAT at the nearest cent. A piece is split only
  if it's too large for a field, and each record has the piece's sign.
- A package's piece of 0.00 gets no record, and every other piece gets at least one. Leaving those out
  changes no other record or their order, and no total of gross or VAT for any date, category or rate.
- The rates and prices in force are those of the hotel's latest row that has begun.

These rules for changing a stay are proved in src/accounts.stet, credits.stet and remainders.stet:
- A change drops the waiting pieces. The new price, less what has gone out, is divided like a package
  sold tonight. With no nights left, it goes out as a fee, a credit or nothing.
- A credit's refunds add up to it, and each has an exported piece's date, category and rate. It's shared
  in proportion to what remains of each piece, to less than a cent. The refunds' order, and which piece
  gets a spare cent, are only tested.
- After any changes, a package's records on each date, category and rate come to zero or more, with the
  VAT on that at the nearest cent. If it's canceled or changed to 0.00, they come to no gross and no VAT.

These rules for one night after another are proved in src/audit.stet, history.stet and main.stet:
- Without `--first-night`, an export makes no folder and saves nothing unless the journal has a night.
  With it, nothing is saved unless the journal is empty or begins with that night. Finding the
  journal's nights on disk is only tested.
- A new night directly follows the journal's latest, and is worked out from all of the journal's
  nights, in order and with no gap.
- A new night is only made from rates and prices that name the same hotels.
- Each posting that was read is entered once, for its own hotel. Every piece that's due goes out,
  except a package's of 0.00, and none early.
- A cancellation's records are the sale's exported records, with the same nights, categories and
  rates, and with the gross and VAT negated.
- Over any number of nights, and any changes of rates and prices, nothing is booked or reversed twice.
  But exporting a night again writes its files again, even if they were moved away, so it's up to you
  to deliver them only once.
- A sale's records and waiting pieces add up to its latest price. If it's canceled, they add up to no
  revenue and no VAT.
- The rules for sales refuse a night for each of these reasons, and for no other:
  - It reuses a reference, or cancels or changes a sale that's unknown or already canceled.
  - It lacks a rate or a price that it needs, or has a stay that runs past the year 9999.
  - It changes a single charge, or a package that was sold or already changed tonight.
  - A change has nights left, and a price below what has gone out.

  A night can also be refused for its input files, its size or the state of the books. That those
  checks let a good night through is only tested.

These rules for the files are proved in src/revenue_file.stet, batch.stet, books.stet and main.stet:
- Every line is 45 bytes, with its CR LF, and each field holds its value. That includes an amount's
  sign character, the negative zero of a refund with no VAT, and a trailer's positive zero. The proof
  goes by src/layout.stet, which restates legacy/revfile.h. That the C code agrees is only tested.
- Each hotel that has rates gets a file with its header, each of its records once and in order, and a
  trailer with their count and totals. Only those records count toward its limit of 999,999. That a
  night with more postings than that reconciles is only tested.
- No file is saved until it has passed the checks below. A new night's journal page, and its date in
  `latest`, are saved before any of its files, and that page is never saved again.
- A new night's fingerprint is saved before its page, along with one for every earlier night, and none
  of those is changed. Repeating or finishing a night saves only `latest` and the night's files.
- No export uses a page that doesn't fit its night's fingerprint. That the right page is accepted, that
  `fingerprints` is found on disk, and what happens to a page that has no fingerprint, are only tested.
- A night is marked finished only once all its files are saved, and an export succeeds only after that.
  It removes nothing, and moves no other night's page.
- `reconcile` changes and removes nothing.

### Checked on every export
These checks are made before any file or journal page is saved. The checks themselves are only tested.
- The old reader accepts each file, and finds the intended count and totals for each category.
- Each single charge that fits in a field has the bytes that the old writer gives it.
- Only a package, an amount that's too large for a field, or a cancellation after a change of rate may
  differ from the old writer. The differences add up to the gap between the two files' totals. That an
  explanation accounts for its difference's amount isn't checked on export.

### Only tested
Besides what's named above, these things are only tested: the C code, reading the options and the CSV
files, the files' names, the order of hotels and of stays in progress, comparing a repeated night's
postings, what `reconcile` finds, strays included, reading an earlier version's journal, and the words of
the report and of refusals. So are the rules that a refused export changes nothing and can be corrected,
that an interrupted one can be finished, that a change alters no earlier night's files or report, and
that an earlier version's night keeps its own. The tests compare generated files with the real C writer's
and with a plain model, and try kills, power cuts, disk faults, damaged files and two runs at once.

## Finding your way in the code
An export starts in src/main.stet. It reads the inputs (postings.stet and tariff.stet), works out the
night (audit.stet and accounts.stet), makes and checks its files (batch.stet and reconciliation.stet), and
saves them (books.stet). legacy/ has the old writer and reader, and legacy/revfile.h describes the files.
NOTES.md has the finer rules.

A module's tests are beside it. The tests of the whole command are in src/main.tests and src/end_to_end/,
and the scripts in test/ run the built program. To check a change, run `stet prove --thorough` and then
`stet test --thorough --scripts`.
