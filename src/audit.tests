import tasks
import ./postings { read_postings }
import ./rows { BadInput }
import ./samples { close_nights, january, postings_csv, prices_header, rates_header }
import ./tariff { read_prices, read_rates }

fn lines(night: Night) -> List<Text> {
  night.sheets.flat_map(
    sheet => sheet.entries.flat_map(
      entry => entry.records.map(
        record => "{sheet.hotel} {entry.reference} {record.night.day} {record.category.name} {record.gross} {record.vat}"
      )
    )
  )
}

const stay = "LIS1,P-1,package,300,3,1,0,2"

test "a package goes out night by night" {
  expect close_nights([[stay], [], [], []]).map(lines) == [
    ["LIS1 P-1 8 room 75.00 4.25", "LIS1 P-1 8 spa 37.50 7.01"],
    ["LIS1 P-1 9 room 75.00 4.25", "LIS1 P-1 9 spa 37.50 7.01"],
    ["LIS1 P-1 10 room 75.00 6.82"],
    [],
  ]
}

test "a cancellation after the rate has changed reverses the first VAT" {
  nights = close_nights([["LIS1,F-1,room,106,,,,"], [], ["LIS1,F-1,cancel,,,,,"]])
  expect lines(nights[2]) == ["LIS1 F-1 8 room -106.00 -6.00"]
}

test "a stay that's canceled tonight doesn't export tonight's pieces" {
  nights = close_nights([[stay], ["LIS1,P-1,cancel,,,,,"], []])
  expect lines(nights[1]) == ["LIS1 P-1 8 room -75.00 -4.25", "LIS1 P-1 8 spa -37.50 -7.01"]
  expect lines(nights[2]).is_empty()
}

test "each hotel has its own references and rates, and a sheet even on a quiet night" {
  nights = close_nights([["LIS1,F-1,room,106,,,,", "FNC1,F-1,room,104,,,,"], []])
  expect lines(nights[0]) == ["FNC1 F-1 8 room 104.00 4.00", "LIS1 F-1 8 room 106.00 6.00"]
  expect nights[1].sheets.map(sheet => sheet.hotel) == ["FNC1", "LIS1"]
}

fn refusal(nightly_rows: [List<Str>]) -> Text {
  _ = close_nights(nightly_rows) catch Refused(refused) { return "{refused}" }
  "accepted"
}

test "a posting that would export or reverse something twice is refused" {
  cancel = "LIS1,P-1,cancel,,,,,"
  reused = "LIS1 P-1: the reference was already used on 2027-01-08"
  expect refusal([[stay, stay]]) == reused
  expect refusal([[stay], [], [], [], [stay]]) == reused
  expect refusal([[stay], [cancel], [stay]]) == reused
  expect refusal([[stay], [cancel], [], [cancel]]) == "LIS1 P-1: the sale was already canceled"
  expect refusal([[cancel, stay]]) == "LIS1 P-1: there's no such sale to cancel"
}

test "a posting without its rates or prices is refused" {
  expect refusal([["OPO1,F-1,room,1,,,,"]]) == "OPO1 F-1: the hotel has no VAT rates for this night"
  expect refusal([["FNC1,P-1,package,300,3,1,0,2"]])
    == "FNC1 P-1: there's no spa price for 2027-01-08"
}

test "a stay in progress isn't dropped when its hotel's rates go missing" {
  var audit = Audit(january(9), [])
  audit.recall(close_nights([[stay]])[0])
  expect audit.close(Tariff {
    rates: read_rates(rates_header),
    prices: read_prices(prices_header),
  }) fails Refused { reason: :no_rates, .. }
}

test "a night knows which postings it was made from" {
  rows: List<Str> = ["LIS1,F-1,room,106,,,,", "FNC1,F-1,spa,61,,,,", "LIS1,F-1,cancel,,,,,"]
  night = close_nights([[stay], rows])[1]
  expect night.was_made_from(read_postings(postings_csv(9, rows), january(9)))
  changed = each(postings_csv(9, rows[..2]), postings_csv(9, rows).replace("106", "107"))
  expect not night.was_made_from(read_postings(changed, january(9)))
}

test "a night's postings may be given again in any order that keeps each hotel's own" {
  rows: List<Str> = ["LIS1,F-1,room,106,,,,", "FNC1,F-1,room,106,,,,", stay, "FNC1,F-1,cancel,,,,,"]
  postings = read_postings(postings_csv(8, rows), january(8))
  night = close_nights([rows])[0]
  order = List.filled_by(each(3..=5), _ => each(0..4))
  expect night.was_made_from(order.map(i => postings[i]))
    == (order.filter(i => i % 2 == 0) == [0, 2] and order.filter(i => i % 2 == 1) == [1, 3])
}

test "stays in progress follow the postings in order of reference, as others end around them" {
  lengths = [each(1..=4), each(1..=4), each(1..=4), each(1..=4)]
  sales = ["LIS1,P-2", "FNC1,P-2", "LIS1,P-1", "FNC1,P-1"]
  sold = List.filled_by(4, i => "{sales[i]},package,300,{lengths[i]},,,")
  third = close_nights([sold.map(row => row[..]), [], ["LIS1,Z-1,room,106,,,,"]])[2]
  expected = [
    ("FNC1,P-1", lengths[3]),
    ("FNC1,P-2", lengths[1]),
    ("LIS1,Z-1", 3),
    ("LIS1,P-1", lengths[2]),
    ("LIS1,P-2", lengths[0]),
  ]
  expect third.sheets.flat_map(
    sheet => sheet.entries.map(entry => "{sheet.hotel},{entry.reference}")
  ) == expected.filter(((_, last_night)) => last_night >= 3).map(((sale, _)) => Text(sale))
}

// What comes of a night of these rows when there's room for a few full files, but no more.
fn outcome_in_little_memory(rows: [Text]) -> Text {
  tasks.isolated(limits: tasks.Limits { memory: 300 << 20 }, () => {
    _ = close_nights([rows.map(row => row[..])]) catch BadInput(bad) { return bad.message }
    "closed"
  })
}

test "a small file of huge charges is refused before it fills the memory" {
  expect outcome_in_little_memory(List.filled_by(10_000, i => "LIS1,F-{i},room,999999999.99,,,,"))
    == "LIS1's sales and refunds come to more than a file can hold, on line 101"
}

type Millions = Int where 1 <= it <= 999

test "sales of any kind and size are closed or refused in little memory" (millions: Millions) {
  amount = millions * 1_000_000
  kinds = ["room,{amount},,,,", "spa,-{amount},,,,", "package,{amount},1,1,1,1"]
  (even, odd) = each((0, 0), (1, 1), (2, 2), (0, 1))
  rows = List.filled_by(10_000, i => "LIS1,F-{i},{kinds[if i % 2 == 0 { even } else { odd }]}")

  // A file's 999,999 records hold just under 100,000 million.
  outcome = outcome_in_little_memory(rows)
  expect if millions < 10 { outcome == "closed" } else { outcome.contains("than a file can hold") }
}

const extension = "LIS1,P-1,change,324.50,2,,,"

test "a change stands at its posting's place, and a stay that has ended can go on" {
  revival = "LIS1,P-1,change,544.50,2,,,"
  nights = close_nights([[stay], [extension, "LIS1,F-1,room,106,,,,"], [], [], [revival], [], []])
  expect nights[1..].map(lines) == [
    ["LIS1 P-1 9 room 106.00 6.00", "LIS1 F-1 9 room 106.00 6.00"],
    ["LIS1 P-1 10 room 106.00 9.64"],
    [],
    ["LIS1 P-1 12 room 110.00 10.00"],
    ["LIS1 P-1 13 room 110.00 10.00"],
    [],
  ]
}

test "only an uncanceled package from an earlier night is changed, once a night" {
  cancel = "LIS1,P-1,cancel,,,,,"
  change = each(extension, "LIS1,P-1,change,112.50,0,,,")
  canceled = "LIS1 P-1: the sale was already canceled"
  expect refusal([["FNC1,P-1,package,300,3,,,"], [change]])
    == "LIS1 P-1: there's no such sale to change"
  expect refusal([[stay], [cancel], [change]]) == canceled
  expect refusal([[stay], [cancel, change]]) == canceled
  expect refusal([["LIS1,P-1,room,106,,,,"], [change]]) == "LIS1 P-1: only a package can be changed"
  expect refusal([[stay, change]]) == "LIS1 P-1: a package can't be changed on the night it's sold"
  expect refusal([[stay], [change, change]]) == "LIS1 P-1: the package was already changed tonight"
  expect refusal([[stay], [change], [change, cancel]]) == "accepted"
}

test "a night knows each field of the changes that it was made from" {
  night = close_nights([[stay], [extension]])[1]
  cells = each(
    "324.50,2,1,0,0",
    "324.51,2,,,",
    "324.50,0,,,",
    "324.50,3,,,",
    "324.50,2,2,,",
    "324.50,2,,1,",
    "324.50,2,,,1",
  )
  again = read_postings(postings_csv(9, ["LIS1,P-1,change,{cells}"]), january(9))
  expect night.was_made_from(again) == (cells == "324.50,2,1,0,0")
}
