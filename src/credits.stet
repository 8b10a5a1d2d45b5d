// Shares a credit among the pieces that a sale has exported.
import time { Date }
import ./packages { PackagePrice }
import ./records { Record, field_limit, vat_in }
import ./terms { Category, Euros, Rate }

// What a record is booked under. A sale exports at most one piece for each night and category,
// since it can't be changed on a night that already has one. So its records under one heading are
// one piece, and the credits on it.
pub data Heading { night: Date, category: Category, rate: Rate }

pub fn heading_of(record: Record) -> Heading {
  Heading { night: record.night, category: record.category, rate: record.rate }
}

// Returns the refunds that take `amount` off a sale's records. It's given no rates, as it must use
// each piece's first.
pub fn credit(exported: [Record], amount: PackagePrice) -> List<Record> {
  require 0 < amount <= exported.sum(record => record.gross)

  pieces = what_remains(exported).entry_list()
  shares = Euros(amount).split_by_weights(pieces.map(piece => piece.value.units))
    else panic("no piece is below zero, and some are above")
  var refunds = List<Record>()
  for i, piece in pieces {
    refunds.append(refunds_for(piece.key, piece.value, shares[i]))
  }

  refunds
}

// Each piece's gross after earlier credits, in the order that the pieces went out.
fn what_remains(exported: [Record]) -> Map<Heading, Euros> {
  var remaining = Map<Heading, Euros>()
  for record in exported {
    remaining.get_or_insert(heading_of(record), 0) += record.gross
  }

  remaining
}

// Each record leaves the piece with the VAT on what remains of it, so no rounding builds up.
fn refunds_for(heading: Heading, remaining: PackagePrice, share: PackagePrice) -> List<Record> {
  require share <= remaining

  Heading { night, category, rate } = heading
  kept = remaining - share
  var refunds = List<Record>(), left: PackagePrice = remaining
  while left > kept {
    gross = -min(left - kept, field_limit)
    vat = vat_in(left + gross, rate) - vat_in(left, rate)
    refunds.push(Record { night, category, rate, gross, vat })
    left += gross
  }

  refunds
}
