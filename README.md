# Hotel Revenue Export Writer

Writes a hotel group's nightly fixed-width revenue files, in place of an older C writer. It divides
packages among nights and tax categories, and splits amounts that are too large for a field. It then
totals each file with the old C reader, and explains each difference from the old writer.

## Running it
Building needs a C compiler. Keep tmp/main.foreign, which has the C code, beside the program.

    stet build
    tmp/main export 2027-01-08 --books tmp/books --postings demo/2027-01-08.csv --rates demo/rates.csv --prices demo/prices.csv --first-night
    tmp/main export 2027-01-09 --books tmp/books --postings demo/2027-01-09.csv --rates demo/rates.csv --prices demo/prices.csv
    tmp/main reconcile 2027-01-09 --books tmp/books

`export` writes a file for each hotel, such as tmp/books/2027-01-08/LIS1.rev, and prints the
reconciliation. `reconcile` checks a night's files as they are now, and prints it again. In the demo,
the room rate rises on the second night, and two sales are canceled. The report ends:

    Differences: 2, adding up to gross 309.74, VAT 13.71
      F-1001: gross 0.00, VAT 1.06
        The room VAT is reversed at 6.00%, as first exported. Tonight's rate is 7.00%, and the old writer uses only tonight's rates.
      P-2001: gross 309.74, VAT 12.65
        A canceled package of 499.99 reverses what was exported: room -94.34, meal -44.81, spa -51.10. The old writer reverses the whole price as a room.
        The room VAT is reversed at 6.00%, as first exported. Tonight's rate is 7.00%, and the old writer uses only tonight's rates.

`reconcile` refuses a night whose folder has a `.rev` file that wasn't exported, such as
`LIS1 - Copy.rev`, and names each one. Move them away, and run it again.

New books start only with `--first-night`, so a mistyped `--books` is refused. The option is also
accepted for repeating or finishing that night, but for no other, so keep it out of a nightly script.
Books that have started never need it.

Export every night in turn, even one with no postings. If a run is interrupted, run it again. Back up
the folder's journal/, which is what cancellations are reversed from, and its file `fingerprints`. The
exit code is 1 if something is refused or doesn't reconcile, and 2 for a wrong option or a file that
can't be read or written. An option that takes a value is wrong if it's given twice, so put all hotels'
postings in one file.

Leave the files `latest` and `fingerprints` in place, even when you restore the journal. They stop
exports if the backup is too old, or is from other books.

If there's no backup that's new enough, move `latest` and the lost nights' folders away, export
those nights again from their first inputs, and compare the files with the ones that were delivered.
If the books' first night is among those lost, move the whole books folder away and export every night
again, the first with `--first-night`. That option alone never gets past a lost or damaged journal.
Inputs that you kept from an earlier version's nights have to meet today's rules, which are below. So a
lost night that went out at a rate between 0 and 1 can't be exported anew at that rate.

## A page from other books
The journal has a *page* for each night, and `fingerprints` has a hash of each. If any page isn't the
one that these books saved, a new night is refused:

    revenue: the journal stops fitting at 2027-01-09, since these books didn't save that page

That night can't be repeated or reconciled either, though the others can. Put the right page back, or
remove the wrong one if these books never exported its night. If the right one is gone, move that page
and all later ones away, and recover those nights as lost ones.

A swap can't be told in these cases:
- The page has no fingerprint yet. An earlier version's pages get theirs with the next new night, as
  they are then. So do pages whose `fingerprints` was lost, or restored from before their night. Until
  then, such a page is only refused if it's finished and later than the date in `latest`.
- `fingerprints` was copied from the other books too, and all the pages fit it.
- The page was forged to have the same hash, which has 64 bits and only guards against accidents.

If you're sure that a page that's refused is the right one, as when a wrong one got its fingerprint in
that first way, move `fingerprints` and `latest` away. The next new night takes all the pages as they are.

## Changing a stay
Post a `change` with the new price of the whole stay, and the nights left, counting tonight. On the
demo's third night, P-2002 is sold for three nights and P-2003 for two, and each exports 130.00. The
next day, the first guest leaves early and pays only 110.00, and the second stays two nights longer:

    2027-01-11,LIS1,P-2002,change,110.00,0,,,
    2027-01-11,LIS1,P-2003,change,490.00,3,,,

To try it, go on from the two nights above:

    tmp/main export 2027-01-10 --books tmp/books --postings demo/2027-01-10.csv --rates demo/rates.csv --prices demo/prices.csv
    tmp/main export 2027-01-11 --books tmp/books --postings demo/2027-01-11.csv --rates demo/rates.csv --prices demo/prices.csv

The report ends:

    Differences: 2, adding up to gross 100.00, VAT 6.55
      P-2002: gross -20.00, VAT -1.30
        The price is changed from 390.00 to 110.00, with room -20.00 tonight, and 0.00 on later nights. The old writer hears of no changes.
      P-2003: gross 120.00, VAT 7.85
        The price is changed from 260.00 to 490.00, with room 120.00 tonight, and 240.00 on later nights. The old writer hears of no changes.

What has gone out stays as it is, and the waiting pieces are dropped. The rest of the new price is
divided among the nights left, like a package sold tonight, so it can't be negative. With no nights
left, anything still owed is a fee, which is a room piece for tonight. Anything overpaid is a credit,
which is refunded from the exported pieces in proportion, with their own dates and first rates.

A package can be changed once on each night after its sale, even when its stay has ended, and in books
that an earlier version wrote. Don't go back to that version, which takes this one's journal for damaged.

## Records of 0.00
A package's pieces of 0.00 get no records, so a free stay puts nothing in the files. It still uses its
reference, and can be changed or canceled. The report leaves out a later night with no record, but
lists the sale, since the old writer has a line for it:

    FREE-1: gross 0.00, VAT 0.00
      A package of 0.00 has nothing tonight, and 0.00 on later nights. The old writer books it all tonight as a room.

A single charge of 0.00 keeps its record, as every ordinary charge has the old writer's bytes. A night
that an earlier version exported keeps its files and report. A cancellation reverses every record that
went out, including those two kinds of 0.00. If an earlier version's night is lost from the journal and
exported anew, its packages' records of 0.00 are left out, so expect that when you compare the files.

## The inputs
They're CSV with a header row, as in demo/. Amounts are euros with VAT included, such as 28.50.
A number has at most two decimal places and no mark for thousands, so 12.000 is refused.
Write 6% as 6. A rate above 0 and below 1, such as 0.06, is refused in any row, in force or not.
No cell may have a line break, even in the header or an ignored column, since two ditto marks (`"`) would
join their rows into one. Quoted commas and doubled quotes are fine, so write a ditto mark as `""""`.

| File | Columns |
|-|-|
| rates | `hotel`, `since`, and the VAT percentages `room_vat`, `meal_vat` and `spa_vat`. A row holds until the hotel's next one. |
| prices | `hotel`, `since`, and the list prices `room`, `meal` and `spa`, for one room night, meal and spa visit, or nothing if it isn't offered. Its rows hold in the same way. |
| postings | `night`, `hotel`, `reference`, `kind`, `amount`, `nights`, `rooms`, `meals`, `spa_visits` |

| Kind | Meaning |
|-|-|
| `room`, `meal`, `spa` | A single-item charge of `amount`, which is negative for a refund. |
| `package` | A stay that begins tonight and costs `amount`. It has `rooms` (1 if empty) on each of its `nights`, and `meals` and `spa_visits` (0 if empty) in all. |
| `change` | Gives the package with this hotel and reference a new `amount` for its whole stay. `nights` are the nights left, counting tonight, and `rooms`, `meals` and `spa_visits` describe those as for a package. With 0 nights, the three are empty or 0. |
| `cancel` | Undoes the sale with this hotel and reference, fees and credits included. |

The rates and the prices must name the same hotels, whatever their rows' dates, so that a mistyped code
is refused. A hotel that sells no packages needs a row with three empty prices, as in `OPO1,2027-01-01,,,`.
These slips still go unnoticed, and leave a hotel with its old rate or price:
- the same mistyped code in both files;
- a code that's mistyped as another of your hotels', which then gets that row;
- a row that's left out, or whose date is too late.

Nor is a date that's too early noticed, or a wrong number that's allowed, such as a rate of 60 for 6.

Postings come with no count or total, so a file that's cut off at the end of a line can't be noticed.
Its missing postings go in the next night, with that night's date.

A rates file with the old header, `hotel,since,room,meal,spa`, is refused, since it could be the prices.
Add `_vat` to those three names, as in `hotel,since,room_vat,meal_vat,spa_vat`, and leave its rows as
they are.

legacy/ has the old writer and reader, and legacy/revfile.h describes the files. NOTES.md has the
finer rules.

## How far it's checked
**Proved,** for every input. All the proofs share these limits:
- They begin once the CSV files and the journal have been read, and end at the calls that save. They
  don't rule out a crash, such as running out of memory.
- They suppose that the journal holds what earlier runs saved in these books. It has a page for each
  night, which is proved to read back as it was written. Noticing a damaged page, or that the first or
  latest pages were lost, is only tested. A page from other books is noticed within the limits above.

A *piece* is what one sale earns on one night in one category: room, meal or spa. It's *waiting* until
that night, and then goes out as *records*, which are the lines of a file.

Dividing and taxing (src/accounts.stet, packages.stet, records.stet and tariff.stet):
- A package has one piece for each night and category that it includes, with its meals and spa visits
  spread evenly. The pieces add up to its price. None is negative, and each is less than a cent from its
  exact share by that hotel's list prices for each night. Which piece gets a spare cent is only tested.
- A single charge is one piece, for tonight and in its own category.
- A piece's records have its night and category, and the hotel's rate for that category on the night
  that they go out. They add up to its gross, and to its VAT at the nearest cent. A piece is split only
  if it's too large for a field, and each record has the piece's sign.
- A package's piece of 0.00 gets no record, and every other piece gets at least one. Leaving those out
  changes no other record or their order, and no total of gross or VAT for any date, category or rate.
- The rates and prices in force are those of the hotel's latest row that has begun.

Changing a stay (src/accounts.stet, credits.stet and remainders.stet):
- A change drops the waiting pieces. The new price, less what has gone out, is divided like a package
  sold tonight. With no nights left, it goes out as a fee, a credit or nothing.
- A credit's refunds add up to it, and each has an exported piece's date, category and rate. It's shared
  in proportion to what remains of each piece, to less than a cent. The refunds' order, and which piece
  gets a spare cent, are only tested.
- After any changes, a package's records on each date, category and rate come to zero or more, with the
  VAT on that at the nearest cent. If it's canceled or changed to 0.00, they come to no gross and no VAT.

From night to night (src/history.stet, acceptance.stet and main.stet):
- Without `--first-night`, an export makes no folder and saves nothing unless the journal has a night.
  With it, nothing is saved unless the journal is empty or begins with that night. Finding the
  journal's nights on disk is only tested.
- A new night directly follows the journal's latest, and is worked out from all of the journal's
  nights, in order and with no gap.
- A new night is only made from rates and prices that name the same hotels.
- Each posting that was read is entered once, for its own hotel. Every piece that's due goes out,
  except a package's of 0.00, and none early.
- A cancellation's records are the sale's exported records, with the same nights, categories and
  rates, and with the gross and VAT negated.
- Over any number of nights, and any changes of rates and prices, nothing is booked or reversed twice.
  But exporting a night again writes its files again, even if they were moved away, so it's up to you
  to deliver them only once.
- A sale's records and waiting pieces add up to its latest price. If it's canceled, they add up to no
  revenue and no VAT.
- The rules for sales refuse a night for each of these reasons, and for no other:
  - It reuses a reference, or cancels or changes a sale that's unknown or already canceled.
  - It lacks a rate or a price that it needs, or has a stay that runs past the year 9999.
  - It changes a single charge, or a package that was sold or already changed tonight.
  - A change has nights left, and a price below what has gone out.

  A night can also be refused for its input files, its size or the state of the books. That those
  checks let a good night through is only tested.

The files (src/layout.stet and books.stet):
- Every line is 45 bytes, with its CR LF, and each field holds its value. That includes an amount's
  sign character, the negative zero of a refund with no VAT, and a trailer's positive zero. The proof
  goes by src/layout.stet, which restates legacy/revfile.h. That the C code agrees is only tested.
- Each hotel that has rates gets a file with its header, each of its records once and in order, and a
  trailer with their count and totals. Only those records count toward its limit of 999,999. That a
  night with more postings than that reconciles is only tested.
- No file is saved until it has passed the checks below. A new night's journal page, and its date in
  `latest`, are saved before any of its files, and that page is never saved again.
- A new night's fingerprint is saved before its page, along with one for every earlier night, and none
  of those is changed. Repeating or finishing a night saves only `latest` and the night's files.
- No export uses a page that doesn't fit its night's fingerprint. That the right page is accepted, that
  `fingerprints` is found on disk, and what happens to a page that has no fingerprint, are only tested.
- A night is marked finished only once all its files are saved, and an export succeeds only after that.
  It removes nothing, and moves no other night's page.
- `reconcile` changes and removes nothing.

**Checked on every export,** before any file or journal page is saved. The checks themselves are only
tested.
- The old reader accepts each file, and finds the intended count and totals for each category.
- Each single charge that fits in a field has the bytes that the old writer gives it.
- Only a package, an amount that's too large for a field, or a cancellation after a change of rate may
  differ from the old writer. The differences add up to the gap between the two files' totals. That an
  explanation accounts for its difference's amount isn't checked on export.

**Only tested,** besides what's named above: the C code, reading the options and the CSV files, the
files' names, the order of hotels and of stays in progress, comparing a repeated night's postings, what
`reconcile` finds, strays included, reading an earlier version's journal, and the words of the report
and of refusals. So are the rules that a refused export changes nothing and can be corrected, that an
interrupted one can be finished, that a change alters no earlier night's files or report, and that an
earlier version's night keeps its own. The tests compare generated files with the real C writer's and
with a plain model, and try kills, power cuts, disk faults, damaged files and two runs at once.

Each export reads the whole journal. After a year of 5,000 postings a night, that was 240 MB and a run
took 0.6 s. A night of 999,999 postings took 2.5 s and 1 GB of memory. Each night's page has every stay
in progress in full, so one stay of 999 nights with daily meals and spa visits adds about 27 MB.
