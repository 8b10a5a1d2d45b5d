import ./rows { BadInput }
import ./samples { january }

const header = "hotel,since,room,meal,spa\n"

test "the latest row that has begun is in force, in whatever order the rows come" {
  rows = ["LIS1,2027-01-10,7,13,23", "FNC1,2027-01-01,4,12,22", "LIS1,2027-01-05,6,13,23"]
  rates = read_rates(header + each(rows.join("\n"), rows.reversed().join("\n")))
  expect rates.hotels() == ["FNC1", "LIS1"]
  expect [4, 5, 9, 10, 31].map(day => rates.on("LIS1", january(day))?.room) == [none, 6, 6, 7, 7]
  expect rates.on("FNC1", january(10)) == Rates { room: 4, meal: 12, spa: 22 }
  expect rates.on("OPO1", january(10)) is none
}

test "a price may be left empty" {
  prices = read_prices(header + "LIS1,2027-01-01,120,25.50,").on("LIS1", january(8))
  expect prices == Prices { room: 120, meal: 25.50, spa: none }
}

fn rates_problem(text: Str) -> Text {
  _ = read_rates(text) catch BadInput(bad) { return bad.message }
  "accepted"
}

test "a mistake in a table is refused, with its place" {
  expect rates_problem("") == "there's no column named hotel"
  expect rates_problem("hotel,since,room,meal\n") == "there's no column named spa"
  expect rates_problem(header + "LIS1,2027-01-01,6,13,23\nLIS1,2027-01-01,7,13,23")
    == "LIS1 already has a row from 2027-01-01, on line 3"
  expect rates_problem(header + "LIS1,2027-01-01,6,13")
    == "a row has a different number of cells than the header, on line 2"
  expect rates_problem(header + "LIS1,2027-01-01,100,13,23")
    == "room: must be 0 to 99.99, on line 2"
  expect rates_problem(header + "LIS1,2027-01-01,6.005,13,23")
    == "room: must be a number with at most 2 decimal places, on line 2"
  expect rates_problem(header + "../X,2027-01-01,6,13,23")
    == "hotel: must be 1 to 6 capital letters or digits, on line 2"
  expect read_prices(header + "LIS1,2027-01-01,0,25,60") fails BadInput { .. }
}
