// These tests call the real C code. The expected lines were worked out by hand from revfile.h.
import ./samples { january, mainland }

fn posting(category: OldCategory, amount: Amount) -> OldPosting {
  OldPosting { night: january(8), reference: "F-1", category, amount }
}

fn old_file(postings: [OldPosting]) -> Text {
  Legacy.write("LIS1", january(8), mainland, postings).into_text() else panic("a file is ASCII")
}

fn old_detail(only: OldPosting) -> Text { old_file([only]).lines()[1] }

test "the old writer writes a header, a detail for each posting and a trailer" {
  expect old_file([posting(:room, 106), posting(:meal, -22.61), posting(:spa, 61.50)])
    == "HLIS1  20270108                            \r\n"
      + "D20270108F-1         ROOM0600001060\{000060\{\r\n"
      + "D20270108F-1         MEAL1300000226J000026}\r\n"
      + "D20270108F-1         SPA 2300000615\{000115\{\r\n"
      + "T000003000000001448I000000000149\{          \r\n"
}

test "an amount's last character carries its digit and its sign" {
  digit = each(1..=9)
  expect old_detail(posting(:room, Amount.units(digit)))[35] == "ABCDEFGHI"[digit - 1]
  expect old_detail(posting(:room, Amount.units(-digit)))[35] == "JKLMNOPQR"[digit - 1]
}

test "zero is positive, except as the VAT of a refund" {
  expect old_detail(posting(:room, 0)).ends_with(`000000{000000{`)
  expect old_detail(posting(:room, -0.01)).ends_with(`000000J000000}`)
}

test "the old writer books a package as a room" {
  expect old_detail(posting(:package, 106)) == old_detail(posting(:room, 106))
}

test "the old writer drops the digits that don't fit" {
  expect old_detail(posting(:room, 106_000)).ends_with(`060000{060000{`)
}

test "the old writer taxes a cancellation at tonight's rate" {
  canceled = OldPosting { ..posting(:meal, 113), night: january(2), is_cancellation: true }
  expect old_detail(canceled) == `D20270102F-1         MEAL1300001130}000130}`
}

fn three_details() -> Text {
  old_file([posting(:room, 106), posting(:meal, -22.61), posting(:room, 53)])
}

test "the old reader totals each category" {
  expect Legacy.read(three_details()) == Totals {
    details: 3,
    room: Sum { gross: 159, vat: 9 },
    meal: Sum { gross: -22.61, vat: -2.60 },
    spa: Sum {},
  }

  expect Legacy.read_detail(three_details()[90..135]) == Sum { gross: -22.61, vat: -2.60 }
}

test "the old reader says where and why a file is wrong" {
  file = three_details()
  (damaged, line, reason) = each(
    ("", 1, "no header"),
    (file.replace("MEAL", "WINE"), 3, "unknown category"),
    (file.replace("226J", "2261"), 3, "bad amount"),
    (file.replace("226J", "226A"), 5, "the trailer doesn't match the details"),
    (file.replace("T000003", "T000002"), 5, "the trailer doesn't match the details"),
    (file.replace("T000003", "T00000x"), 5, "bad trailer"),
    (file + "\r\n", 5, "there's more after the trailer"),
  )
  expect Legacy.read(damaged) fails Rejected(rejected) and rejected == Rejected { line, reason }
}

test "the old reader rejects a file that's cut off anywhere" {
  file = three_details()
  for size in 0..file.size { expect Legacy.read(file[..size]) fails Rejected { .. } }
}
