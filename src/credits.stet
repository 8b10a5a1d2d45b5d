// Shares a credit among the pieces that a sale has exported.
import time { Date }
import ./packages { PackagePrice }
import ./records { Record, field_limit, vat_in, vat_on }
import ./terms { Category, Euros, Rate }

// What a record is booked under. A sale exports at most one piece for each night and category,
// since it can't be changed on a night that already has one. So its records under one heading are
// one piece, and the credits on it.
pub data Heading { night: Date, category: Category, rate: Rate }

pub fn heading_of(record: Record) -> Heading {
  Heading { night: record.night, category: record.category, rate: record.rate }
}

// These two are in cents.
pub spec fn gross_under(records: [Record], heading: Heading) -> Int {
  records.sum(record => if heading_of(record) == heading { record.gross.units } else { 0 })
}

pub spec fn vat_under(records: [Record], heading: Heading) -> Int {
  records.sum(record => if heading_of(record) == heading { record.vat.units } else { 0 })
}

// The refunds add up to `cents`, and each has the date, category and rate of a piece that went out.
pub spec fn is_credit(refunds: [Record], exported: [Record], cents: Int) -> Bool {
  opaque

  refunds.sum(refund => refund.gross).units == -cents
    and (every refund in refunds {
      refund.gross < 0 and any record in exported { heading_of(record) == heading_of(refund) }
    })
    and every heading: Heading {
      takes_its_vat(refunds, heading, gross_under(exported, heading))
        and is_fair(
          -gross_under(refunds, heading),
          cents,
          gross_under(exported, heading),
          exported.sum(record => record.gross).units,
        )
    }
}

// The refunds leave a piece that `had` so many cents at zero or more, and take as much VAT as the
// VAT on its gross falls by.
pub spec fn takes_its_vat(refunds: [Record], heading: Heading, had: Int) -> Bool {
  left = had + gross_under(refunds, heading)
  left >= 0
    and vat_under(refunds, heading) == vat_on(left, heading.rate) - vat_on(had, heading.rate)
}

// A share of `cents` is less than a cent from `part` in `whole`.
pub spec fn is_fair(share: Int, cents: Int, part: Int, whole: Int) -> Bool {
  -whole < share * whole - cents * part < whole
}

// Returns the refunds that take `amount` off a sale's records. It's given no rates, as it must use
// each piece's first.
pub fn credit(exported: [Record], amount: PackagePrice) -> List<Record> {
  require 0 < amount <= exported.sum(record => record.gross)
  claim is_credit(result, exported, amount.units)

  remaining = what_remains(exported)
  pieces = remaining.entry_list()
  shares = Euros(amount).split_by_weights(pieces.map(piece => piece.value.units))
    else panic("no piece is below zero, and some are above")
  spec whole = exported.sum(record => record.gross).units
  prove pieces.map(piece => piece.value.units).sum() == whole
  prove every i, piece in pieces {
    piece.value >= 0 and is_fair(shares[i].units, amount.units, piece.value.units, whole)
  }

  var refunds = List<Record>()
  for i, piece in pieces {
    invariant refunds.sum(refund => refund.gross) == -shares[..i].sum()
    invariant every refund in refunds { refund.gross < 0 and remaining.has(heading_of(refund)) }
    invariant every done in 0..i {
      gross_under(refunds, pieces[done].key) == -shares[done].units
        and takes_its_vat(refunds, pieces[done].key, pieces[done].value.units)
    }

    invariant every later in i..pieces.size {
      gross_under(refunds, pieces[later].key) == 0 and vat_under(refunds, pieces[later].key) == 0
    }

    invariant every other: Heading {
      remaining.has(other) or gross_under(refunds, other) == 0 and vat_under(refunds, other) == 0
    }

    refunds.append(refunds_for(piece.key, piece.value, shares[i]))
  }

  refunds
}

// Each piece's gross after earlier credits, in the order that the pieces went out.
fn what_remains(exported: [Record]) -> Map<Heading, Euros> {
  claim every heading: Heading {
    (result.get(heading) else 0).units == gross_under(exported, heading)
  }

  claim every heading, _ in result {
    any record in exported { heading_of(record) == heading }
  }

  claim result.values().sum() == exported.sum(record => record.gross)

  var remaining = Map<Heading, Euros>()
  for i, record in exported {
    invariant every heading: Heading {
      (remaining.get(heading) else 0).units == gross_under(exported[..i], heading)
    }

    invariant every heading, _ in remaining {
      any each in exported { heading_of(each) == heading }
    }

    invariant remaining.values().sum() == exported[..i].sum(each => each.gross)

    remaining.get_or_insert(heading_of(record), 0) += record.gross
  }

  remaining
}

// Each record leaves the piece with the VAT on what remains of it, so no rounding builds up.
fn refunds_for(heading: Heading, remaining: PackagePrice, share: PackagePrice) -> List<Record> {
  require share <= remaining
  claim result.sum(refund => refund.gross) == -share
  claim every refund in result { refund.gross < 0 and heading_of(refund) == heading }
  claim every i in 0..result.size - 1 { result[i].gross == -99_999.99 }
  claim gross_under(result, heading) == -share.units
  claim takes_its_vat(result, heading, remaining.units)
  claim every other: Heading {
    other == heading or gross_under(result, other) == 0 and vat_under(result, other) == 0
  }

  claim never panics
  claim terminates

  Heading { night, category, rate } = heading
  kept = remaining - share
  var refunds = List<Record>(), left: PackagePrice = remaining
  while left > kept {
    invariant refunds.sum(refund => refund.gross) == left - remaining
    invariant gross_under(refunds, heading) == left.units - remaining.units

    // The piece has the right VAT after each record, and not just after the last.
    invariant takes_its_vat(refunds, heading, remaining.units)
    invariant every i, refund in refunds {
      refund.gross == -99_999.99 or i == refunds.size - 1 and left == kept
    }

    gross = -min(left - kept, field_limit)
    vat = vat_in(left + gross, rate) - vat_in(left, rate)
    refunds.push(Record { night, category, rate, gross, vat })
    left += gross
  }

  refunds
}
