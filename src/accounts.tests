import ./samples { january, mainland, rates_csv }
import ./stays { Unpriced }
import ./tariff { read_prices, read_rates }
import ./terms { Category, Euros, Rate }

// Rooms cost more from the 9th, and the spa isn't offered.
fn rising_prices() -> Tariff {
  prices = "hotel,since,room,meal,spa\nLIS1,2027-01-01,100,25,\nLIS1,2027-01-09,150,25,"
  Tariff { rates: read_rates(rates_csv), prices: read_prices(prices) }
}

const weekend = Package { price: 280, nights: 2, rooms: 1, meals: 4, spa_visits: 0 }

fn open(package: Package) -> Account {
  Account.open(january(8), :package(package), "LIS1", rising_prices())
}

fn record(day: Int, category: Category, rate: Rate, gross: Euros, vat: Euros) -> Record {
  Record { night: january(day), category, rate, gross, vat }
}

test "each night's pieces go out once, at that night's rates" {
  var account = open(weekend)
  expect account.export_due(january(8), mainland)
    == [record(8, :room, 6, 80, 4.53), record(8, :meal, 13, 40, 4.60)]
  expect account.export_due(january(8), mainland).is_empty()
  expect account.export_due(january(9), Rates { ..mainland, room: 20 })
    == [record(9, :room, 20, 120, 20), record(9, :meal, 13, 40, 4.60)]
  expect account.pending.is_empty()
}

test "a cancellation in mid-stay reverses what went out, and drops the rest" {
  var account = open(weekend)
  _ = account.export_due(january(8), mainland)
  expect account.cancel() == [record(8, :room, 6, -80, -4.53), record(8, :meal, 13, -40, -4.60)]
  expect account.export_due(january(9), mainland).is_empty()
  expect account.cancel() fails :already_canceled
}

test "a package's piece of 0.00 gets no record, but a cent with no VAT does" {
  var account = open(Package { ..weekend, price: 0.01 })
  expect account.export_due(january(8), mainland).is_empty()
  expect account.export_due(january(9), mainland) == [record(9, :room, 6, 0.01, 0)]
  expect account.pending.is_empty()
  expect account.cancel() == [record(9, :room, 6, -0.01, 0)]
}

test "a package needs a list price for all that it includes" {
  expect open(Package { ..weekend, price: each(280, 0), spa_visits: 1 }) fails Unpriced(reason)
    and reason == :no_list_price(:spa, january(8))
}

test "a stay can't run past the last date that a file can hold" {
  last = Date.of(9999, 12, 31) else panic("that's a date")
  expect Account.open(last, :package(weekend), "LIS1", rising_prices()) fails :past_last_date
}

// The weekend once its first night has gone out, with 120.00 of its 280.00.
fn after_one_night() -> Account {
  var account = open(weekend)
  _ = account.export_due(january(8), mainland)
  account
}

// By then, rooms are taxed at 20%.
fn Account.change_on(edit self, day: Int, change: Change) -> List<Record> {
  @change(january(day), change, "LIS1", Rates { ..mainland, room: 20 }, rising_prices())
}

test "with nights left, the balance replaces the waiting pieces, like a package sold tonight" {
  var account = after_one_night()
  expect account.change_on(9, :nights_left(Package { ..weekend, price: 380, meals: 1 }))
    == [record(9, :room, 20, 120, 20), record(9, :meal, 13, 20, 2.30)]
  expect account.pending == [Piece { night: january(10), category: :room, gross: 120 }]
  expect account.price() == 380 and account.item.price() == 280
}

test "with nights left, the balance may be 0.00, but no less" {
  var account = after_one_night()
  expect account.change_on(9, :nights_left(Package { ..weekend, price: 119.99 })) fails Refusal(
    refusal
  ) and refusal == :price_too_low(120)
  expect account.change_on(9, :nights_left(Package { ..weekend, price: 120 })).is_empty()
  expect account.price() == 120 and account.pending.map(piece => piece.gross) == [0, 0]
}

test "with no nights left, the balance is nothing, a fee or a credit" {
  var account = after_one_night()
  price: PackagePrice = each(120, 150, 60)
  records = account.change_on(9, :no_nights_left(price))
  expect account.pending.is_empty() and account.price() == price
  if price == 120 { expect records.is_empty() }
  if price == 150 { expect records == [record(9, :room, 20, 30, 5)] }
  if price == 60 {
    expect records == [record(8, :room, 6, -40, -2.27), record(8, :meal, 13, -20, -2.30)]
  }
}

test "a fee takes its share of a credit, and a cancellation reverses both" {
  var account = after_one_night()
  _ = account.change_on(9, :no_nights_left(240))
  _ = account.change_on(20, :no_nights_left(120))
  expect account.cancel() == [
    record(8, :room, 6, -80, -4.53),
    record(8, :meal, 13, -40, -4.60),
    record(9, :room, 20, -120, -20),
    record(8, :room, 6, 40, 2.27),
    record(8, :meal, 13, 20, 2.30),
    record(9, :room, 20, 60, 10),
  ]
}

test "a change that lacks a list price is refused, and leaves the account alone" {
  var account = after_one_night()
  expect account.change_on(9, :nights_left(Package { ..weekend, spa_visits: 1 })) fails Unpriced(
    reason
  ) and reason == :no_list_price(:spa, january(9))
  expect account == after_one_night()
}
