import ./rows { BadInput }
import ./samples { january, prices_header, rates_header }
import ./terms { Percent }

test "the latest row that has begun is in force, in whatever order the rows come" {
  rows = ["LIS1,2027-01-10,7,13,23", "FNC1,2027-01-01,4,12,22", "LIS1,2027-01-05,6,13,23"]
  rates = read_rates(rates_header + each(rows.join("\n"), rows.reversed().join("\n")))
  expect rates.hotels() == ["FNC1", "LIS1"]
  expect [4, 5, 9, 10, 31].map(day => rates.on("LIS1", january(day))?.room) == [none, 6, 6, 7, 7]
  expect rates.on("FNC1", january(10)) == Rates { room: 4, meal: 12, spa: 22 }
  expect rates.on("OPO1", january(10)) is none
}

test "a price may be left empty" {
  prices = read_prices(prices_header + "LIS1,2027-01-01,120,25.50,").on("LIS1", january(8))
  expect prices == Prices { room: 120, meal: 25.50, spa: none }
}

fn rates_problem(text: Str) -> Text {
  _ = read_rates(text) catch BadInput(bad) { return bad.message }
  "accepted"
}

test "a mistake in a table is refused, with its place" {
  expect rates_problem("") == "there's no column named hotel"
  expect rates_problem("hotel,since,room_vat,meal_vat\n") == "there's no column named spa_vat"
  expect rates_problem(rates_header + "LIS1,2027-01-01,6,13,23\nLIS1,2027-01-01,7,13,23")
    == "LIS1 already has a row from 2027-01-01, on line 3"
  expect rates_problem(rates_header + "LIS1,2027-01-01,6,13")
    == "a row has a different number of cells than the header, on line 2"
  expect rates_problem(rates_header + "LIS1,2027-01-01,100,13,23")
    == "room_vat: must be 0 to 99.99, on line 2"
  expect rates_problem(rates_header + "LIS1,2027-01-01,6.005,13,23")
    == "room_vat: must be a number with at most 2 decimal places, on line 2"
  expect rates_problem(rates_header + "../X,2027-01-01,6,13,23")
    == "hotel: must be 1 to 6 capital letters or digits, on line 2"
  expect read_prices(prices_header + "LIS1,2027-01-01,0,25,60") fails BadInput { .. }
}

fn prices_problem(text: Str) -> Text {
  _ = read_prices(text) catch BadInput(bad) { return bad.message }
  "accepted"
}

test "each file needs all of its own columns, and the first that's missing is named" {
  columns = [each("room", "room_vat"), each("meal", "meal_vat"), each("spa", "spa_vat")]
  text = "hotel,since,{columns.join(",")}\n" + each("", "LIS1,2027-01-01,6,13,23")
  for (problem, needed) in [
    (rates_problem(text), ["room_vat", "meal_vat", "spa_vat"]),
    (prices_problem(text), ["room", "meal", "spa"]),
  ] {
    expect problem == match needed.first_where(name => not columns.has(name)) {
      some(name) => "there's no column named {name}"
      none => "accepted"
    }
  }
}

test "a file with both sets of columns gives the rates and the prices each their own" {
  text = "hotel,since,room,meal,spa,spa_vat,meal_vat,room_vat\nLIS1,2027-01-01,95,30,65,23,13,6"
  expect read_rates(text).on("LIS1", january(8)) == Rates { room: 6, meal: 13, spa: 23 }
  expect read_prices(text).on("LIS1", january(8)) == Prices { room: 95, meal: 30, spa: 65 }
}

test "in any row, a percentage is read as written, and is refused as a fraction" {
  category = each(Category.all)
  since = january(each(1, 9, 31))
  for hundredths in 100..=9999 {
    rate = Percent.units(hundredths)
    expect read_rates(rates_with(rate, category, since)).on("LIS1", since)?.of(category) == rate
  }

  for percent in 1..=99 {
    expect rates_problem(rates_with(Percent.units(percent), category, since))
      == "{category.name}_vat: must be 0 or at least 1, as in 6 for 6%, on line 3"
  }
}

// A file whose second row has this rate. All its other rates are 0.
fn rates_with(rate: Percent, category: Category, since: Date) -> Text {
  cells = Category.all.map(other => if other == category { "{rate}" } else { "0" })
  "{rates_header}LIS1,2027-01-05,0,0,0\nLIS1,{since},{cells.join(",")}"
}
