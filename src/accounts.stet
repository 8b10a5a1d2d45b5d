// An account follows one sale from the night it's posted, as it's exported, changed or canceled.
import bytes { Bytes }
import time { Date, epoch_day }
import ./credits { Heading, credit, gross_under, is_credit, vat_under }
import ./packages { Package, PackagePrice }
import ./postings { Change, Item }
import ./records { Piece, Record, records_for }
import ./stays { included_parts, is_priced, parts_of }
import ./tariff { Tariff }
import ./terms { Amount, Euros, Hotel, Rate, Rates }

pub data PriceChange { night: Date, price: PackagePrice }

// `item` is as it was first sold. `exported` has the sale's records as they first went out, fees
// and credits included, and not their reversals.
pub type Account {
  pub readonly sold_on: Date,
  pub readonly item: Item,
  pub readonly exported: List<Record> = [],
  pub readonly pending: List<Piece>,
  pub readonly is_canceled: Bool = false,
  pub readonly latest_change: Box<PriceChange>? = none,  // It's boxed, as few sales have one.
}
  // Every cent of the latest price has been exported once, or is waiting for its night.
  claim @is_canceled
    or @exported.sum(record => record.gross) + @pending.sum(piece => piece.gross)
      == latest_price(@item, @latest_change)
  // Nothing more is exported for a sale that was canceled.
  claim if @is_canceled { @pending.is_empty() }

pub Account is Bytes

fn latest_price(item: Item, latest_change: Box<PriceChange>?) -> Amount {
  if latest_change is some(change) { change.price } else { item.price() }
}

pub fn Account.price(self) -> Amount { latest_price(@item, @latest_change) }

pub type Refusal =
  | already_canceled
  | not_a_package
  | sold_tonight
  | changed_tonight
  | price_too_low(lowest: Euros)

// No piece is negative, and no two have the same night and category.
pub spec fn are_separate(pieces: [Piece]) -> Bool {
  every i, piece in pieces {
    piece.gross >= 0 and every j in 0..i {
      pieces[j].night != piece.night or pieces[j].category != piece.category
    }
  }
}

// A package is divided here, once, so a later change to the list prices doesn't affect it.
pub fn Account.open(night: Date, item: Item, hotel: Hotel, tariff: Tariff) -> Account {
  claim if succeeds {
    result.item == item and result.exported.is_empty() and not result.is_canceled
  }

  claim if succeeds { result.sold_on == night and result.latest_change is none }
  claim if item is :single(category, gross) {
    succeeds and result.pending == [Piece { night, category, gross }]
  }

  claim if item is :package(package) { succeeds == is_priced(package, night, hotel, tariff) }
  claim if succeeds and item is :package(package) {
    result.pending == packages.divide(package.price, included_parts(package, night, hotel, tariff))
  }

  claim if succeeds and item is :package(_) { are_separate(result.pending) }

  // No revenue is booked outside the stay, or under a category that the guest didn't buy.
  claim if succeeds and item is :package(package) {
    every piece in result.pending {
      index = epoch_day(piece.night) - epoch_day(night)
      0 <= index < package.nights and package.count_on(index, piece.category) > 0
    }
  }

  claim never panics
  claim terminates

  pending: List<Piece> = match item {
    :single(category, gross) => [Piece { night, category, gross }]
    :package(package) => packages.divide(package.price, parts_of(package, night, hotel, tariff))
  }

  Account { sold_on: night, item, pending }
}

// The records of each piece whose night has come, in order, at the rate for its category.
pub spec fn records_due(pieces: [Piece], night: Date, rates: Rates) -> [Record] {
  pieces
    .filter(piece => piece.night <= night)
    .flat_map(piece => records_for(piece, rates.of(piece.category)))
}

// Those of a sale's records that go in the file.
pub spec fn without_package_zeros(records: [Record], item: Item) -> [Record] {
  if item is :single(_, _) { records } else { records.filter(record => record.gross != 0) }
}

pub proof fn leaving_out_changes_no_total(records: [Record], item: Item) {
  claim every heading: Heading {
    gross_under(without_package_zeros(records, item), heading) == gross_under(records, heading)
      and vat_under(without_package_zeros(records, item), heading) == vat_under(records, heading)
  }
}

proof fn piece_is_kept_whole_or_left_out(piece: Piece, rate: Rate, item: Item) {
  claim without_package_zeros(records_for(piece, rate), item)
    == if piece.gross == 0 and item is :package(_) { [] } else { records_for(piece, rate) }
}

// Taxes the pieces whose night has come, and returns their records. A package's piece of 0.00 has
// none. A single charge of 0.00 has one, as it must keep the old writer's bytes.
pub fn Account.export_due(edit self, night: Date, rates: Rates) -> List<Record> {
  claim result == without_package_zeros(records_due(old @pending, night, rates), @item)

  claim @exported == old @exported + result
  claim @pending == (old @pending).filter(piece => piece.night > night)
  claim @sold_on == old @sold_on and @item == old @item and @is_canceled == old @is_canceled
  claim @latest_change == old @latest_change

  // The other claims follow from the first, and are kept on purpose. Each names a harm, which a
  // slip in both the code and its spec functions would otherwise let through.

  // No revenue goes out early, at another category's rate or after a cancellation.
  claim every record in result {
    record.night <= night and record.rate == rates.of(record.category)
  }

  claim if old @is_canceled { result.is_empty() }

  // The controllers get no 0.00 to tick off for a package, and miss no line of the old writer's for
  // a charge.
  claim if @item is :package(_) {
    every record in result { record.gross != 0 }
  }

  claim if @item is :single(_, _) { result == records_due(old @pending, night, rates) }

  var records = List<Record>(), later = List<Piece>()
  for i, piece in @pending {
    invariant records.sum(record => record.gross) + later.sum(each => each.gross)
      == @pending[..i].sum(each => each.gross)
    invariant records == without_package_zeros(records_due(@pending[..i], night, rates), @item)

    proof piece_is_kept_whole_or_left_out(piece, rates.of(piece.category), @item)
    if piece.night > night {
      later.push(piece)
    } else if piece.gross != 0 or @item is :single(_, _) {
      records.append(records_for(piece, rates.of(piece.category)))
    }
  }

  @exported.extend(records)
  @pending = later
  records
}

// The records are those of the pieces that are due, and the other pieces are left waiting.
// Earlier versions left out no record, and the proofs about a journal cover their nights too.
pub spec fn sends_out_due_pieces(
  item: Item,
  pieces: [Piece],
  records: [Record],
  waiting: [Piece],
  night: Date,
  rates: Rates,
) -> Bool {
  due = records_due(pieces, night, rates)
  (records == without_package_zeros(due, item) or records == due)
    and waiting == pieces.filter(piece => piece.night > night)
}

// Whether these records and waiting pieces settle a change's balance, after the records `exported`.
pub spec fn settles(
  change: Change,
  exported: [Record],
  records: [Record],
  waiting: [Piece],
  night: Date,
  hotel: Hotel,
  rates: Rates,
  tariff: Tariff,
) -> Bool {
  opaque

  balance = change.price() - exported.sum(record => record.gross)
  match change {
    :nights_left(rest) => 0 <= balance <= 999_999_999.99
      and Account.open(
        night,
        :package(Package { ..rest, price: balance }),
        hotel,
        tariff,
      ) returns opened
      and sends_out_due_pieces(opened.item, opened.pending, records, waiting, night, rates)
    :no_nights_left(_) if balance > 0 => balance <= 999_999_999.99
      and records == records_due([Piece { night, category: :room, gross: balance }], night, rates)
      and waiting.is_empty()
    :no_nights_left(_) if balance < 0 =>
      is_credit(records, exported, -balance.units) and waiting.is_empty()
    :no_nights_left(_) => records.is_empty() and waiting.is_empty()
  }
}

pub spec fn Account.is_changeable(self, night: Date) -> Bool {
  not @is_canceled and @item is :package(_) and @sold_on != night and @latest_change?.night != night
}

// Replaces the waiting pieces with what's still owed at the new price, and returns tonight's
// records.
pub fn Account.change(
  edit self,
  night: Date,
  change: Change,
  hotel: Hotel,
  rates: Rates,
  tariff: Tariff,
) -> List<Record> {
  claim succeeds
    == ((old self).is_changeable(night)
      and if change is :nights_left(rest) {
        rest.price >= (old @exported).sum(record => record.gross)
          and is_priced(rest, night, hotel, tariff)
      })

  claim if succeeds {
    settles(change, old @exported, result, @pending, night, hotel, rates, tariff)
  }

  claim if succeeds { @exported == old @exported + result }
  claim if succeeds {
    every record in result { record.gross != 0 }
  }

  claim if succeeds {
    @latest_change?.night == night and @price() == change.price()
  }

  claim @sold_on == old @sold_on and @item == old @item and @is_canceled == old @is_canceled

  if @is_canceled { fail Refusal.already_canceled }
  if @item is :single(_, _) { fail Refusal.not_a_package }
  if @sold_on == night { fail Refusal.sold_tonight }
  if @latest_change?.night == night { fail Refusal.changed_tonight }

  so_far = @exported.sum(record => record.gross)
  balance = change.price() - so_far
  var pieces = List<Piece>(), refunds = List<Record>()
  match change {
    :nights_left(_) if balance < 0 => fail Refusal.price_too_low(so_far)
    :nights_left(rest) => {
      package = Package { ..rest, price: balance }
      pieces = Account.open(night, :package(package), hotel, tariff).pending
    }
    :no_nights_left(_) if balance > 0 => {
      pieces = [Piece { night, category: :room, gross: balance }]
      proof piece_is_kept_whole_or_left_out(pieces[0], rates.room, @item)
    }
    :no_nights_left(_) if balance < 0 => refunds = credit(@exported, -balance)
    :no_nights_left(_) => {}
  }

  @latest_change = Box.of(PriceChange { night, price: change.price() })
  @pending = pieces
  @exported.extend(refunds)
  refunds + @export_due(night, rates)
}

pub spec fn reversal_of(records: [Record]) -> [Record] {
  records.map(record => Record { ..record, gross: -record.gross, vat: -record.vat })
}

// What a reversal is, field by field. This checks `reversal_of`, which is written as the code is.
pub proof fn reversal_negates_only_amounts(records: [Record]) {
  spec reversal = reversal_of(records)
  claim reversal.size == records.size and every i, first in records {
    reversal[i].gross == -first.gross
      and reversal[i].vat == -first.vat
      and reversal[i].night == first.night
      and reversal[i].category == first.category
      and reversal[i].rate == first.rate
  }
}

// Returns the records that reverse the sale. It's given no rates or prices, as it must use none.
pub fn Account.cancel(edit self) -> List<Record> {
  claim fails == old @is_canceled
  claim @is_canceled and @exported == old @exported
  claim @sold_on == old @sold_on and @item == old @item and @latest_change == old @latest_change
  claim if succeeds { result == reversal_of(@exported) }

  // A canceled sale leaves no revenue and no VAT in the books.
  claim if succeeds { (@exported + result).sum(record => record.gross) == 0 }
  claim if succeeds { (@exported + result).sum(record => record.vat) == 0 }

  if @is_canceled { fail Refusal.already_canceled }
  @is_canceled = true
  @pending.clear()
  @exported.map(record => Record { ..record, gross: -record.gross, vat: -record.vat })
}
