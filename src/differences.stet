// Says why an entry's lines aren't the ones that the old writer writes.
import ./legacy { OldCategory, OldPosting }
import ./nights { Entry }
import ./records { field_limit, total }
import ./terms { Category, Rate, Rates, Sum }

// What the old writer would have been sent. It hears nothing of a package's later nights.
pub fn old_posting(entry: Entry) -> OldPosting? {
  if entry.event is :later_night { return none }
  category: OldCategory = match entry.account.item {
    :single(:room, _) => :room
    :single(:meal, _) => :meal
    :single(:spa, _) => :spa
    :package(_) => :package
  }

  OldPosting {
    night: entry.account.sold_on,
    reference: entry.reference,
    category,
    amount: entry.account.item.price(),
    is_cancellation: entry.event is :cancellation,
  }
}

pub type Cause =
  | package_divided
  | later_night
  | package_reversed
  | too_large
  | rate_changed(category: Category, first: Rate, tonight: Rate)

// The known causes that apply to an entry. If there's none, its bytes have to be the old writer's.
pub fn causes(entry: Entry, rates: Rates) -> List<Cause> {
  // Nothing excuses a difference in an ordinary charge.
  claim if entry.event is :sale and entry.account.item is :single(_, amount) {
    result.is_empty() == (-99_999.99 <= amount <= 99_999.99)
  }

  if entry.event is :later_night { return [:later_night] }
  var found = List<Cause>()
  if entry.account.item is :package(_) {
    found.push(if entry.event is :sale { :package_divided } else { :package_reversed })
  }

  if entry.account.item.price().abs() > field_limit { found.push(:too_large) }
  if entry.event is :cancellation {
    for record in entry.records {
      tonight = rates.of(record.category)
      if record.rate != tonight {
        found.push_unique(:rate_changed(record.category, record.rate, tonight))
      }
    }
  }

  found
}

// `old_line` has the amounts that the old reader finds in the old writer's line for this entry.
pub fn Cause.explain(self, entry: Entry, old_line: Sum) -> Text {
  price = entry.account.item.price()
  later = entry.account.pending.sum(piece => piece.gross)
  match self {
    :package_divided =>
      "A package of {price} has {by_category(entry)} tonight, and {later} on later nights. "
        + "The old writer books it all tonight as a room."
    :later_night =>
      "A package of {price} has {by_category(entry)} tonight, and {later} on later nights. "
        + "The old writer booked it all on {entry.account.sold_on}."
    :package_reversed =>
      "A canceled package of {price} reverses what was exported: {by_category(entry)}. "
        + "The old writer reverses the whole price as a room."
    :too_large =>
      "{price.abs()} is too large for one field. The old writer keeps only {old_line.gross.abs()}."
    :rate_changed(category, first, tonight) => "The {category.name} VAT is reversed at {first}%, as first exported. Tonight's rate is {tonight}%, "
      + "and the old writer uses only tonight's rates."
  }
}

fn by_category(entry: Entry) -> Text {
  Category.all
    .filter_map(category => {
      records = entry.records.filter(record => record.category == category)
      if records.is_empty() { none } else { "{category.name} {total(records).gross}" }
    })
    .join(", ")
}
