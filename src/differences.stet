// Says why an entry's lines aren't the ones that the old writer writes.
import ./accounts { PriceChange }
import ./nights { Entry }
import ./records { field_limit, total, vat_in }
import ./terms { Category, Euros, Rate, Rates, Sum }

pub type Cause =
  | package_divided
  | later_night
  | package_reversed
  | too_large
  | vat_too_large(Euros)
  | rate_changed(category: Category, first: Rate, tonight: Rate)
  | price_changed(earlier_price: Euros)
  | changed_before(PriceChange)

// The known causes that apply to an entry. If there's none, its bytes have to be the old writer's.
pub fn causes(entry: Entry, rates: Rates) -> List<Cause> {
  // Nothing excuses a difference in an ordinary charge.
  claim if entry.event is :sale and entry.account.item is :single(_, amount) {
    result.is_empty() == (-99_999.99 <= amount <= 99_999.99)
  }

  var found: List<Cause> = match entry.event {
    :sale => return causes_in_line(entry, rates)
    :change(_, earlier_price) => return [:price_changed(earlier_price)]
    :cancellation => causes_in_line(entry, rates)
    :later_night => [:later_night]
  }

  if entry.account.latest_change is some(change) { found.push(:changed_before(change)) }
  found
}

// Why a sale or a cancellation may differ from the line that the old writer has for it.
fn causes_in_line(entry: Entry, rates: Rates) -> List<Cause> {
  var found = List<Cause>()
  if entry.account.item is :package(_) {
    found.push(if entry.event is :sale { :package_divided } else { :package_reversed })
  }

  // The old writer taxes a whole package as a room, so no other rate affects its line.
  category: Category = if entry.account.item is :single(own, _) { own } else { :room }
  tonight = rates.of(category)
  price = entry.account.item.price()
  old_vat = vat_in(price, tonight).abs()
  if price.abs() > field_limit { found.push(:too_large) }
  if old_vat > field_limit { found.push(:vat_too_large(old_vat)) }
  if entry.event is :cancellation {
    for record in entry.records {
      if record.category == category and record.rate != tonight {
        found.push_unique(:rate_changed(category, record.rate, tonight))
      }
    }
  }

  found
}

// `old_line` has the amounts that the old reader finds in the old writer's line for this entry.
pub fn Cause.explain(self, entry: Entry, old_line: Sum) -> Text {
  price = entry.account.item.price()
  later = entry.account.pending.sum(piece => piece.gross)
  match self {
    :package_divided =>
      "A package of {price} has {by_category(entry)} tonight, and {later} on later nights. "
        + "The old writer books it all tonight as a room."
    :later_night => "A package of {price} has {by_category(entry)} tonight, and {later} on later nights. "
      + if price > field_limit {
        "The old writer booked it on {entry.account.sold_on}, without the digits that didn't fit."
      } else {
        "The old writer booked it all on {entry.account.sold_on}."
      }
    :package_reversed =>
      "A canceled package of {price} reverses what was exported: {by_category(entry)}. "
        + "The old writer reverses the whole price as a room."
    :too_large =>
      "{price.abs()} is too large for one field. The old writer keeps only {old_line.gross.abs()}."
    :vat_too_large(vat) =>
      "VAT of {vat} is too large for one field. The old writer keeps only {old_line.vat.abs()}."
    :rate_changed(category, first, tonight) => "The {category.name} VAT is reversed at {first}%, as first exported. Tonight's rate is {tonight}%, "
      + "and the old writer uses only tonight's rates."
    :price_changed(earlier_price) =>
      "The price is changed from {earlier_price} to {entry.account.price()}, "
        + "with {by_category(entry)} tonight, and {later} on later nights. "
        + "The old writer hears of no changes."
    :changed_before(change) => "Its price was changed to {change.price} on {change.night}."
  }
}

fn by_category(entry: Entry) -> Text {
  if entry.records.is_empty() { return "nothing" }
  Category.all
    .filter_map(category => {
      records = entry.records.filter(record => record.category == category)
      if records.is_empty() { none } else { "{category.name} {total(records).gross}" }
    })
    .join(", ")
}
