import ./nights { Night }
import ./samples { close_nights, january, mainland }
import ./terms { Euros, Rates }

// Reconciles LIS1 on the last of these nights.
fn reconciled(nightly_rows: [List<Str>]) -> Reconciliation {
  night = close_nights(nightly_rows)[nightly_rows.size - 1]
  reconcile(night.sheets[1], night.date, night.sheets[1].file(night.date))
}

fn only_difference(nightly_rows: [List<Str>]) -> (Euros, Euros, Text) {
  [difference] = reconciled(nightly_rows).differences else panic("expected one difference")
  (difference.change.gross, difference.change.vat, difference.explanations.join("\n"))
}

const charge = "LIS1,F-1,room,106,,,,"
const cancel = "LIS1,F-1,cancel,,,,,"
const stay = "LIS1,F-1,package,300,3,1,0,2"

test "ordinary charges, refunds and cancellations have no differences" {
  result = reconciled([[charge], ["LIS1,F-2,meal,-0.01,,,,", "LIS1,F-3,spa,99999.99,,,,", cancel]])
  expect result.unchanged_postings == 3 and result.differences.is_empty()
  expect result.totals == result.old_totals
}

test "each night of a package is explained" {
  expect only_difference([[stay]])
    == (
      -187.50,
      -5.72,
      "A package of 300.00 has room 75.00, spa 37.50 tonight, and 187.50 on later nights. "
        + "The old writer books it all tonight as a room.",
    )
  expect only_difference([[stay], [], []])
    == (
      75,
      6.82,
      "A package of 300.00 has room 75.00 tonight, and 0.00 on later nights. "
        + "The old writer booked it all on 2027-01-08.",
    )
}

test "a canceled package is explained" {
  expect only_difference([[stay], [cancel]])
    == (
      187.50,
      5.72,
      "A canceled package of 300.00 reverses what was exported: room -75.00, spa -37.50. "
        + "The old writer reverses the whole price as a room.",
    )
}

test "an amount that's too large, and a change of rate, are explained" {
  large = "LIS1,F-1,room,106000,,,,"
  too_large = "106000.00 is too large for one field. The old writer keeps only 6000.00."
  rate_changed = "The room VAT is reversed at 6.00%, as first exported. Tonight's rate is 10.00%, "
    + "and the old writer uses only tonight's rates."
  expect only_difference([[large]]) == (100_000, 0, too_large)
  expect only_difference([[charge], [], [cancel]]) == (0, 3.64, rate_changed)
  expect only_difference([[large], [], [cancel]])
    == (-100_000, 3636.36, "{too_large}\n{rate_changed}")
}

fn mismatch(sheet: Sheet, file: Str) -> Text {
  _ = reconcile(sheet, january(8), file) catch e { return "{e}" }
  "reconciled"
}

test "a file that isn't the sheet's doesn't reconcile" {
  sheet = close_nights([[charge]])[0].sheets[1]
  file = sheet.file(january(8))
  expect mismatch(sheet, file[..100])
    == "the old reader rejects line 3: the file ends before its trailer"
  expect mismatch(sheet, Sheet { ..sheet, entries: [] }.file(january(8)))
    == "the old reader finds 0 records, not 1"
  expect mismatch(sheet, file.replace("ROOM", "MEAL"))
    == "the old reader's room total is 0.00 with VAT of 0.00, not 106.00 with VAT of 6.00"
  expect mismatch(sheet, file.replace("LIS1", "LIS2")) == "line 1 isn't as it was exported"
  expect mismatch(sheet, file.replace("F-1", "F-2")) == "line 2 isn't as it was exported"
  expect mismatch(sheet, file[..file.size - 3] + "!\r\n") == "line 3 isn't as it was exported"
}

test "an ordinary charge that differs from the old writer's doesn't reconcile" {
  var sheet = copy close_nights([[charge]])[0].sheets[1]
  sheet.entries[0].records[0].vat = 6.01
  expect mismatch(sheet, sheet.file(january(8)))
    == "nothing explains why F-1 differs from the old writer's line"
}

test "an ordinary charge doesn't reconcile if the old writer's bytes differ only in a zero's sign" {
  sheet = close_nights([["LIS1,F-1,meal,-0.01,,,,"]])[0].sheets[1]
  file = sheet.file(january(8))
  Legacy.write.answer_next(file.replace(`J000000}`, `J000000{`).into_bytes())
  expect mismatch(sheet, file) == "nothing explains why F-1 differs from the old writer's line"
}

test "a header that isn't the old writer's doesn't reconcile" {
  sheet = close_nights([[charge]])[0].sheets[1]
  file = sheet.file(january(8))
  Legacy.write.answer_next(file.replace("HLIS1  ", "H  LIS1").into_bytes())
  expect mismatch(sheet, file) == "the header isn't the old writer's"
}

test "a cent of revenue or VAT that no difference accounts for doesn't reconcile" {
  sheet = close_nights([[stay]])[0].sheets[1]
  Legacy.read_detail.answer_next(
    each(Sum { gross: 300.01, vat: 16.98 }, Sum { gross: 300, vat: 16.99 })
  )
  expect mismatch(sheet, sheet.file(january(8)))
    == "the differences don't add up to the change from the old writer's total"
}

test "a canceled package's difference isn't blamed on a rate that the old writer doesn't use" {
  night = close_nights([[stay], [cancel]])[1]
  sheet = Sheet { ..night.sheets[1], rates: Rates { ..mainland, spa: 25 } }
  [difference] = reconcile(sheet, night.date, sheet.file(night.date)).differences
    else panic("expected one difference")
  expect (difference.change.gross, difference.change.vat, difference.explanations.join("\n"))
    == only_difference([[stay], [cancel]])
}

test "VAT that's too large for a field is explained" {
  expect only_difference([["LIS1,F-1,spa,615000,,,,"]])
    == (
      600_000,
      100_000,
      "615000.00 is too large for one field. The old writer keeps only 15000.00.\n"
        + "VAT of 115000.00 is too large for one field. The old writer keeps only 15000.00.",
    )
}

test "the old writer isn't said to have booked all of a package that was too large for it" {
  expect only_difference([["LIS1,F-1,package,106000,2,,,"], []])
    == (
      53_000,
      3000,
      "A package of 106000.00 has room 53000.00 tonight, and 0.00 on later nights. "
        + "The old writer booked it on 2027-01-08, without the digits that didn't fit.",
    )
}

test "a change is a difference even with no record, and starts from the price before it" {
  expect only_difference([[stay], ["LIS1,F-1,change,200,0,,,"], ["LIS1,F-1,change,200,0,,,"]])
    == (
      0,
      0,
      "The price is changed from 200.00 to 200.00, with nothing tonight, and 0.00 on later nights. "
        + "The old writer hears of no changes.",
    )
}

test "a package that's changed and then canceled is canceled at its first price" {
  result = reconciled([
    [stay],
    ["LIS1,F-1,change,112.50,0,,,"],
    ["LIS1,F-1,change,110112.50,0,,,", cancel],
  ])
  expect result.old_totals.details == 1 and result.old_totals.overall().gross == -300
  expect result.differences.map(difference => difference.explanations) == [
    [
      "The price is changed from 112.50 to 110112.50, with room 110000.00 tonight, and 0.00 on later nights. "
        + "The old writer hears of no changes.",
    ],
    [
      "A canceled package of 300.00 reverses what was exported: room -110075.00, spa -37.50. "
        + "The old writer reverses the whole price as a room.",
      "The room VAT is reversed at 6.00%, as first exported. Tonight's rate is 10.00%, "
        + "and the old writer uses only tonight's rates.",
      "Its price was changed to 110112.50 on 2027-01-10.",
    ],
  ]
}

test "a changed package's cancellation is no difference if it has the old writer's bytes" {
  result = reconciled([["LIS1,F-1,package,106,1,,,"], ["LIS1,F-1,change,106,0,,,", cancel]])
  expect result.unchanged_postings == 1 and result.differences.size == 1
}

test "a night reconciles alike, however many files the old writer needs for its postings" {
  night = close_nights([
    [stay, "LIS1,P-2,package,200,2,,,"],
    [
      "LIS1,F-2,meal,22.61,,,,",
      "LIS1,F-3,spa,615000,,,,",
      "LIS1,F-1,change,200,0,,,",
      cancel,
      "LIS1,F-4,room,-106,,,,",
    ],
  ])[1]
  (sheet, date) = (night.sheets[1], night.date)
  expect reconcile(sheet, date, sheet.file(date), per_old_file: each(1..=5))
    == reconcile(sheet, date, sheet.file(date))
}

const free_stay = "LIS1,F-1,package,0,3,1,0,2"

test "a package that's sold or canceled with no record is a difference, and names no rate" {
  expect only_difference([[free_stay]])
    == (
      0,
      0,
      "A package of 0.00 has nothing tonight, and 0.00 on later nights. "
        + "The old writer books it all tonight as a room.",
    )
  expect only_difference([[free_stay], [], [cancel]])
    == (
      0,
      0,
      "A canceled package of 0.00 reverses what was exported: nothing. "
        + "The old writer reverses the whole price as a room.",
    )
}

test "a later night with no record isn't listed or counted" {
  expect reconciled([[free_stay], []]) == reconciled([[], []])
  expect reconciled([[stay], ["LIS1,F-1,change,112.50,2,,,"], []]) == reconciled([[], [], []])
}

test "a single charge of 0.00 and its cancellation keep the old writer's bytes" {
  free = "LIS1,F-1,{each(Category.all).name},{each("0.00", "-0.00")},,,,"
  for result in [reconciled([[free]]), reconciled([[free], [cancel]])] {
    expect result.totals.details == 1 and result.unchanged_postings == 1
    expect result.differences.is_empty()
  }
}
