import ./reconciliation { reconcile }
import ./samples { close_nights }

test "a report has both sets of totals, and then each difference" {
  night =
    close_nights([["FNC1,F-1,spa,61,,,,", "LIS1,F-1,meal,113,,,,", "LIS1,F-2,room,106000,,,,"]])[0]
  reports = night.sheets.map(sheet => report(reconcile(sheet, night.date, sheet.file(night.date))))
  expect reports.join("") == """
    FNC1 2027-01-08: the old reader accepts 1 record.
             gross    VAT  old gross  old VAT
      room    0.00   0.00       0.00     0.00
      meal    0.00   0.00       0.00     0.00
      spa    61.00  11.00      61.00    11.00
      total  61.00  11.00      61.00    11.00
      Postings with the old writer's bytes: 1
      Differences: none
    LIS1 2027-01-08: the old reader accepts 3 records.
                 gross      VAT  old gross  old VAT
      room   106000.00  6000.00    6000.00  6000.00
      meal      113.00    13.00     113.00    13.00
      spa         0.00     0.00       0.00     0.00
      total  106113.00  6013.00    6113.00  6013.00
      Postings with the old writer's bytes: 1
      Differences: 1, adding up to gross 100000.00, VAT 0.00
        F-2: gross 100000.00, VAT 0.00
          106000.00 is too large for one field. The old writer keeps only 6000.00.

    """
}
