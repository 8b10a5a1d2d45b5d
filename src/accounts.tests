import ./samples { january, mainland, rates_csv }
import ./tariff { read_prices, read_rates }
import ./terms { Euros, Rate }

// Rooms cost more from the 9th, and the spa isn't offered.
fn rising_prices() -> Tariff {
  prices = "hotel,since,room,meal,spa\nLIS1,2027-01-01,100,25,\nLIS1,2027-01-09,150,25,"
  Tariff { rates: read_rates(rates_csv), prices: read_prices(prices) }
}

const weekend = Package { price: 280, nights: 2, rooms: 1, meals: 4, spa_visits: 0 }

fn open(package: Package) -> Account {
  Account.open(january(8), :package(package), "LIS1", rising_prices())
}

fn record(day: Int, category: Category, rate: Rate, gross: Euros, vat: Euros) -> Record {
  Record { night: january(day), category, rate, gross, vat }
}

test "each night's pieces go out once, at that night's rates" {
  var account = open(weekend)
  expect account.export_due(january(8), mainland)
    == [record(8, :room, 6, 80, 4.53), record(8, :meal, 13, 40, 4.60)]
  expect account.export_due(january(8), mainland).is_empty()
  expect account.export_due(january(9), Rates { ..mainland, room: 20 })
    == [record(9, :room, 20, 120, 20), record(9, :meal, 13, 40, 4.60)]
  expect account.pending.is_empty()
}

test "a cancellation in mid-stay reverses what went out, and drops the rest" {
  var account = open(weekend)
  _ = account.export_due(january(8), mainland)
  expect account.cancel() == [record(8, :room, 6, -80, -4.53), record(8, :meal, 13, -40, -4.60)]
  expect account.export_due(january(9), mainland).is_empty()
  expect account.cancel() fails :already_canceled
}

test "a package needs a list price for all that it includes" {
  expect open(Package { ..weekend, spa_visits: 1 }) fails Refusal(refusal)
    and refusal == :no_list_price(:spa, january(8))
}

test "a stay can't run past the last date that a file can hold" {
  last = Date.of(9999, 12, 31) else panic("that's a date")
  expect Account.open(last, :package(weekend), "LIS1", rising_prices()) fails :past_last_date
}
