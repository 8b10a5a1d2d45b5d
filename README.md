# Hotel Revenue Export Writer

Writes a hotel group's nightly fixed-width revenue files, in place of an older C writer. It divides
packages among nights and tax categories, and splits amounts that are too large for a field. It then
totals each file with the old C reader, and explains each difference from the old writer.

## Running it
Building needs a C compiler. Keep tmp/main.foreign, which has the C code, beside the program.

    stet build
    tmp/main export 2027-01-08 --books tmp/books --postings demo/2027-01-08.csv --rates demo/rates.csv --prices demo/prices.csv
    tmp/main export 2027-01-09 --books tmp/books --postings demo/2027-01-09.csv --rates demo/rates.csv --prices demo/prices.csv
    tmp/main reconcile 2027-01-09 --books tmp/books

`export` writes a file for each hotel, such as tmp/books/2027-01-08/LIS1.rev, and prints the
reconciliation. `reconcile` checks a night's files as they are now, and prints it again. In the demo,
the room rate rises on the second night, and two sales are canceled. The report ends:

    Differences: 2, adding up to gross 309.74, VAT 13.71
      F-1001: gross 0.00, VAT 1.06
        The room VAT is reversed at 6.00%, as first exported. Tonight's rate is 7.00%, and the old writer uses only tonight's rates.
      P-2001: gross 309.74, VAT 12.65
        A canceled package of 499.99 reverses what was exported: room -94.34, meal -44.81, spa -51.10. The old writer reverses the whole price as a room.
        The room VAT is reversed at 6.00%, as first exported. Tonight's rate is 7.00%, and the old writer uses only tonight's rates.

Export every night in turn, even one with no postings. If a run is interrupted, run it again. Back up
the folder's journal/, which is what cancellations are reversed from. The exit code is 1 if something
is refused or doesn't reconcile, and 2 for a wrong option or a file that can't be read or written.

## The inputs
They're CSV with a header row, as in demo/. Amounts are euros with VAT included, such as 28.50.

| File | Columns |
|-|-|
| rates | `hotel`, `since`, and the VAT percentages for `room`, `meal` and `spa`. A row holds until the hotel's next one. |
| prices | The same, with the list price of one room night, meal and spa visit, or nothing if it isn't offered. |
| postings | `night`, `hotel`, `reference`, `kind`, `amount`, `nights`, `rooms`, `meals`, `spa_visits` |

| Kind | Meaning |
|-|-|
| `room`, `meal`, `spa` | A single-item charge of `amount`, which is negative for a refund. |
| `package` | A stay that begins tonight and costs `amount`. It has `rooms` (1 if empty) on each of its `nights`, and `meals` and `spa_visits` (0 if empty) in all. |
| `cancel` | Undoes the sale with this hotel and reference. |

legacy/ has the old writer and reader, and legacy/revfile.h describes the files. NOTES.md has the
open questions and the finer rules.

## How far it's checked
**Proved,** for every input, of the calls that return:
- A package's pieces add up to its price. None is negative, or as much as a cent from its exact share
  by list price. Working out what each night includes, and finding its prices, is only tested.
- Until a sale is canceled, its exported records and its waiting pieces add up to its price.
- A cancellation's records are the sale's exported records, with the same nights, categories and
  rates, and with the gross and VAT negated. It can't happen twice, and nothing is exported after it.
  Finding the sale in the journal is only tested.
- A piece's VAT is right to the nearest cent for the rate that it's given. Its records add up to its
  gross and its VAT, and there's just one unless it's too large for a field.

**Checked on every export,** before any file or journal entry is saved:
- The old reader accepts each file, and finds the intended count and totals for each category.
- Each ordinary charge has the bytes that the old writer gives it. Every other difference has a known
  cause, and the differences add up to the gap between the two files' totals.

**Only tested:** the C code, reading the inputs, choosing the rates, turning records into bytes, the
report's words and the journal. The tests compare generated files with the real C writer's and with a
plain model, and try kills, power cuts, disk faults, damaged files and two runs at once.

Each export reads the whole journal. After a year of 5,000 postings a night, that was 240 MB and a run
took 0.6 s. A night of 999,999 postings took 2.5 s and 1 GB of memory.
