// Turns revenue into the records that a nightly file can hold.
import time { Date }
import ./terms { Amount, Category, Euros, Rate, Sum }

pub const field_limit: Euros = 99_999.99
pub type FieldAmount = Euros where -field_limit <= it <= field_limit

// Revenue of one category that's earned on one night, before it's taxed.
pub data Piece { night: Date, category: Category, gross: Amount }

// One detail line, apart from its reference. The night is the one on which the revenue was earned.
pub data Record {
  night: Date,
  category: Category,
  rate: Rate,
  gross: FieldAmount,
  vat: FieldAmount,
} where 0 <= vat <= gross or gross <= vat <= 0

pub fn total(records: [Record]) -> Sum {
  Sum { gross: records.sum(record => record.gross), vat: records.sum(record => record.vat) }
}

// The VAT in a gross that isn't negative, both in cents.
pub spec fn vat_on(cents: Int, rate: Rate) -> Int {
  opaque

  claim if cents == 0 { result == 0 }

  whole = 10_000 + rate.units
  (2 * cents * rate.units + whole) / (2 * whole)
}

// The VAT that's included in a gross amount.
pub fn vat_in(gross: Amount, rate: Rate) -> Amount {
  // It's the nearest cent to gross × rate / (100% + rate), and half a cent rounds away from zero.
  spec whole = 10_000 + rate.units
  spec excess = 2 * (result.units * whole - gross.units * rate.units)
  claim if gross >= 0 { -whole < excess <= whole } else { -whole <= excess < whole }
  claim 0 <= result <= gross or gross <= result <= 0
  claim if gross >= 0 { result.units == vat_on(gross.units, rate) }

  gross.mul_div(rate.units, 10_000 + rate.units, :half_up) else panic("VAT is less than the gross")
}

// Splits a piece into full fields and a remainder. Each record gets the VAT by which it lowers the
// VAT on what's left, so the VAT is only rounded once, however many records there are.
pub fn records_for(piece: Piece, rate: Rate) -> List<Record> {
  claim result.sum(record => record.gross) == piece.gross
  claim result.sum(record => record.vat) == vat_in(piece.gross, rate)
  claim every record in result {
    record.night == piece.night and record.category == piece.category and record.rate == rate
  }

  claim (result.size == 1) == (-99_999.99 <= piece.gross <= 99_999.99)
  claim every i in 0..result.size - 1 { result[i].gross.abs() == 99_999.99 }

  // A split charge never shows as a refund, nor a refund as a charge, and it has no empty record.
  claim every record in result { record.gross.units.sign() == piece.gross.units.sign() }

  // No VAT is moved from one record to another, beyond the cent that rounding once may take.
  claim every record in result { -0.01 <= record.vat - vat_in(record.gross, rate) <= 0.01 }
  claim never panics
  claim terminates

  Piece { night, category, .. } = piece
  var records = List<Record>(), left: Amount = piece.gross
  while left.abs() > field_limit {
    invariant records.sum(record => record.gross) + left == piece.gross
    invariant records.sum(record => record.vat) + vat_in(left, rate) == vat_in(piece.gross, rate)

    gross = if left < 0 { -field_limit } else { field_limit }
    vat = vat_in(left, rate) - vat_in(left - gross, rate)
    records.push(Record { night, category, rate, gross, vat })
    left -= gross
  }

  records.push(Record { night, category, rate, gross: left, vat: vat_in(left, rate) })
  records
}
