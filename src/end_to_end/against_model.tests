// Generated weeks of postings, whose files have to be those of the slow model.
import server/scenarios { write_file }
import ../model { Model, parse_detail }
import ../samples { prices_header, rates_header }
import ../terms { Euros }
import ./helpers { details, export_night, start_books, with_tool }

// There are few references, so that steps often meet, and amounts that fill up to three fields.
type Sale = Int where 0 <= it < 6
type Column = Int where 0 <= it < 3
type Cents = Int where 0 <= it <= 25_000_000
type Few = Int where 0 <= it <= 5
type Hundredths = Int where 0 <= it <= 9999
type RateHundredths = Hundredths where it == 0 or it >= 100

// A change's price, by how it compares with what has gone out.
type NewPrice = any_price(Cents) | a_little_more(Few) | a_little_less(Few) | nearly_free(Few)

type Step =
  | charge(Sale, Column, Cents, is_refund: Bool)
  | package(Sale, Cents, extra_nights: Few, extra_rooms: Few, meals: Few, spa_visits: Few)
  | cheap_package(Sale, cents: Few, extra_nights: Few, meals: Few, spa_visits: Few)
  | cancel(Sale)
  | stay_on(Sale, NewPrice, extra_nights: Few, extra_rooms: Few, meals: Few, spa_visits: Few)
  | leave(Sale, NewPrice)
  | set_rate(Column, RateHundredths)
  | set_price(Column, Hundredths)

fn change_step(
  edit expected: Model,
  sale: Sale,
  price: NewPrice,
  nights: Int,
  counts: model.Triple,
) -> Text? {
  references = expected.changeable()
  if references.is_empty() { return none }
  reference = references[sale % references.size]
  so_far = expected.gross_so_far(reference)
  cents: Int = match price {
    :any_price(whole) => whole
    :a_little_more(few) => so_far + few
    :a_little_less(few) => so_far - few
    :nearly_free(few) => few
  }

  if cents < if nights == 0 { 0 } else { so_far } { return none }
  expected.change(reference, cents, nights, counts)
  "LIS1,{reference},change,{Euros.units(cents)},{nights},{counts[0]},{counts[1]},{counts[2]}"
}

// Takes a step in the model, and returns the posting for it, if there is one.
fn take_step(edit expected: Model, step: Step) -> Text? {
  match step {
    :charge(sale, column, cents, is_refund) if not expected.sold.has("S{sale}") => {
      gross = if is_refund { -cents } else { cents }
      expected.charge("S{sale}", column, gross)
      "LIS1,S{sale},{["room", "meal", "spa"][column]},{Euros.units(gross)},,,,"
    }
    :package(sale, cents, nights, rooms, meals, visits) if not expected.sold.has("S{sale}") => {
      expected.package("S{sale}", cents, nights + 1, [rooms + 1, meals, visits])
      "LIS1,S{sale},package,{Euros.units(cents)},{nights + 1},{rooms + 1},{meals},{visits}"
    }
    :cheap_package(sale, cents, nights, meals, visits) =>
      take_step(edit expected, :package(sale, cents, nights, 0, meals, visits))
    :cancel(sale) if expected.sold.has("S{sale}") and not expected.canceled.has("S{sale}") => {
      expected.cancel("S{sale}")
      "LIS1,S{sale},cancel,,,,,"
    }
    :stay_on(sale, price, nights, rooms, meals, visits) =>
      change_step(edit expected, sale, price, nights + 1, [rooms + 1, meals, visits])
    :leave(sale, price) => change_step(edit expected, sale, price, 0, [0, 0, 0])
    else => none
  }
}

fn table_row(hundredths: [Int]) -> Text {
  "LIS1,2020-01-01," + hundredths.map(n => "{Euros.units(n)}").join(",")
}

test "a week of files matches the model, while rates and prices are rewritten" (
  week: [List<Step>; 7],
) with scenarios {
  with_tool(() => {
    var expected = Model(8)
    for night, steps in week {
      for step in steps {
        if step is :set_rate(column, rate) { expected.rates[column] = rate }
        if step is :set_price(column, price) { expected.prices[column] = price + 1 }
      }

      write_file("rates", rates_header + table_row(expected.rates))
      write_file("prices", prices_header + table_row(expected.prices))
      posting_rows = steps.filter_map(step => take_step(edit expected, step))
      posted = posting_rows.map(row => row[..])
      if night == 0 { start_books(posted) } else { export_night(8 + night, posted) }
      expect details(8 + night).map(line => parse_detail(line)) == expected.close()
    }
  })
}
