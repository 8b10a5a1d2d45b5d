// What the explanations say of the old writer is held against what the real one does.
import ./audit { Audit }
import ./legacy
import ./nights { Night }
import ./old_output { old_posting }
import ./packages { Package, PackagePrice }
import ./postings { Action, Item, Posting }
import ./reconciliation { Reconciliation, reconcile }
import ./samples { january, prices_csv, rates_header }
import ./tariff { Tariff, read_prices, read_rates }
import ./terms { Amount }

// Up to 3,000,000.00, so that both the gross and the VAT may be too large.
type Cents = Int where 0 <= it <= 300_000_000
type Sale = charge(Category, Cents, is_refund: Bool) | stay(Cents)

fn Sale.item(self) -> Item {
  match self {
    :charge(category, cents, is_refund) =>
      :single(category, Amount.units(if is_refund { -cents } else { cents }))
    :stay(cents) => :package(Package {
      price: PackagePrice.units(cents),
      nights: 2,
      rooms: 1,
      meals: 2,
      spa_visits: 1,
    })
  }
}

fn close(earlier: [Night], actions: [Action], rates: Rates) -> Night {
  postings = actions.map(action => Posting { hotel: "LIS1", reference: "F-1", action })
  var audit = Audit(january(8 + earlier.size), postings)
  for night in earlier { audit.recall(night) }

  // The rates don't come from a file, since older books may have ones that a file no longer can.
  var schedule = read_rates(rates_header)
  schedule.add("LIS1", january(1), rates)
  audit.close(Tariff { rates: schedule, prices: read_prices(prices_csv) })
}

fn reconciled(night: Night) -> Reconciliation {
  reconcile(night.sheets[0], night.date, night.sheets[0].file(night.date))
}

fn explanation(night: Night) -> Text {
  reconciled(night).differences.flat_map(difference => difference.explanations).join("\n")
}

fn old_file(night: Night) -> List<u8> {
  sheet = night.sheets[0]
  legacy.Legacy.write(sheet.hotel, night.date, sheet.rates, sheet.entries.filter_map(old_posting))
}

test "a change of rate is a cause just if it changes the old writer's line for a sale with records" (
  sale: Sale,
  first: Rates,
  other: Rates,
) {
  sold = close([], [:sell(sale.item())], first)
  tonight = Rates {
    room: each(first.room, other.room),
    meal: each(first.meal, other.meal),
    spa: each(first.spa, other.spa),
  }

  (unchanged, changed) = (close([sold], [:cancel], first), close([sold], [:cancel], tonight))
  expect (explanation(changed) == explanation(unchanged))
    == (sale is :stay(0) or old_file(changed) == old_file(unchanged))
}

test "each amount that the old writer cuts short is named, and no other" (
  sale: Sale,
  first: Rates,
  tonight: Rates,
  is_canceled: Bool,
) {
  sold = close([], [:sell(sale.item())], first)
  night = if is_canceled { close([sold], [:cancel], tonight) } else { sold }
  category = if sale is :charge(own, _, _) { own } else { Category.room }
  gross = sale.item().price().abs()
  vat = vat_in(gross, night.sheets[0].rates.of(category))
  kept = reconciled(night).old_totals.overall()

  var expected = List<Text>()
  for (name, whole, part) in [("", gross, kept.gross.abs()), ("VAT of ", vat, kept.vat.abs())] {
    if part == whole { continue }
    expected.push("{name}{whole} is too large for one field. The old writer keeps only {part}.")
  }

  expect explanation(night).lines().filter(line => line.contains("too large")).join("\n")
    == expected.join("\n")
}

test "a later night says that the old writer booked it all just if it did" (
  cents: Cents,
  rates: Rates,
) {
  sold = close([], [:sell(Sale.stay(cents).item())], rates)
  later = explanation(close([sold], [], rates))

  // A lone cent goes to the first night, which leaves the second with no record to explain.
  if cents <= 1 {
    expect later == ""
    return
  }

  expect later != ""
  expect later.contains("booked it all")
    == (reconciled(sold).old_totals.overall().gross.units == cents)
}
