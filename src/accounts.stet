// An account follows one sale from the night it's posted until it's all exported, or canceled.
import bytes { Bytes }
import time { Date }
import ./packages { Package, Part }
import ./postings { Item }
import ./records { Piece, Record, records_for }
import ./tariff { Prices }
import ./terms { Category, Rates }

// `exported` has the sale's records as they first went out, and not their reversals.
pub type Account {
  pub readonly sold_on: Date,
  pub readonly item: Item,
  pub readonly exported: List<Record> = [],
  pub readonly pending: List<Piece>,
  pub readonly is_canceled: Bool = false,
}
  // Every cent of the price has been exported once, or is waiting for its night.
  claim @is_canceled
    or @exported.sum(record => record.gross) + @pending.sum(piece => piece.gross) == @item.price()
  // Nothing more is exported for a sale that was canceled.
  claim if @is_canceled { @pending.is_empty() }

pub Account is Bytes

pub type Refusal = no_list_price(Category, Date) | past_last_date | already_canceled

// A package is divided here, once, so a later change to the list prices doesn't affect it.
pub fn Account.open(night: Date, item: Item, prices_on: fn(Date) -> Prices?) -> Account {
  claim if succeeds {
    result.item == item and result.exported.is_empty() and not result.is_canceled
  }

  pending: List<Piece> = match item {
    :single(category, gross) => [Piece { night, category, gross }]
    :package(package) => packages.divide(package.price, parts_of(package, night, prices_on))
  }

  Account { sold_on: night, item, pending }
}

fn parts_of(package: Package, first_night: Date, prices_on: fn(Date) -> Prices?) -> List<Part> {
  var parts = List<Part>()
  for index in 0..package.nights {
    night = first_night.plus_days(index) else fail Refusal.past_last_date
    prices = prices_on(night)
    for category in Category.all {
      count = package.count_on(index, category)
      if count == 0 { continue }
      list_price = prices?.of(category) else fail Refusal.no_list_price(category, night)
      parts.push(Part { night, category, count, list_price })
    }
  }

  parts
}

// The records of each piece whose night has come, in order, at the rate for its category.
pub spec fn records_due(pieces: [Piece], night: Date, rates: Rates) -> [Record] {
  pieces
    .filter(piece => piece.night <= night)
    .flat_map(piece => records_for(piece, rates.of(piece.category)))
}

// Taxes the pieces whose night has come, and returns their records.
pub fn Account.export_due(edit self, night: Date, rates: Rates) -> List<Record> {
  claim result == records_due(old @pending, night, rates)

  // No revenue goes out early or at another category's rate.
  claim every record in result {
    record.night <= night and record.rate == rates.of(record.category)
  }

  claim @exported == old @exported + result
  claim @pending == (old @pending).filter(piece => piece.night > night)
  claim @item == old @item and @is_canceled == old @is_canceled
  claim if old @is_canceled { result.is_empty() }

  var records = List<Record>(), later = List<Piece>()
  for i, piece in @pending {
    invariant records.sum(record => record.gross) + later.sum(each => each.gross)
      == @pending[..i].sum(each => each.gross)

    if piece.night > night {
      later.push(piece)
    } else {
      records.append(records_for(piece, rates.of(piece.category)))
    }
  }

  @exported.extend(records)
  @pending = later
  records
}

// Returns the records that reverse the sale. It's given no rates or prices, as it must use none.
pub fn Account.cancel(edit self) -> List<Record> {
  claim fails == old @is_canceled
  claim @is_canceled and @exported == old @exported
  claim if succeeds {
    result.size == @exported.size and every i, first in @exported {
      result[i].gross == -first.gross
        and result[i].vat == -first.vat
        and result[i].night == first.night
        and result[i].category == first.category
        and result[i].rate == first.rate
    }
  }

  // A canceled sale leaves no revenue and no VAT in the books.
  claim if succeeds { (@exported + result).sum(record => record.gross) == 0 }
  claim if succeeds { (@exported + result).sum(record => record.vat) == 0 }

  if @is_canceled { fail Refusal.already_canceled }
  @is_canceled = true
  @pending.clear()
  @exported.map(record => Record { ..record, gross: -record.gross, vat: -record.vat })
}
