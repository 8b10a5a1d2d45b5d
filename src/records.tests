import ./samples { january }

expect vat_in(106, 6) == 6
expect vat_in(0.13, 4) == 0.01 and vat_in(-0.13, 4) == -0.01 and vat_in(0.12, 4) == 0

fn amounts(gross: Amount, rate: Rate) -> List<(Euros, Euros)> {
  records_for(Piece { night: january(8), category: :meal, gross }, rate)
    .map(record => (Euros(record.gross), Euros(record.vat)))
}

test "an amount is split only if it's too large for a field" {
  expect amounts(0, 13) == [(0, 0)]
  expect amounts(99_999.99, 13) == [(99_999.99, 11_504.42)]
  expect amounts(100_000, 13) == [(99_999.99, 11_504.42), (0.01, 0)]
  expect amounts(-199_999.98, 13) == [(-99_999.99, -11_504.43), (-99_999.99, -11_504.42)]
  expect amounts(999_999_999.99, 99.99).size == 10_001
}

test "each record's VAT is within a cent of the VAT on its own gross" (piece: Piece, rate: Rate) {
  for record in records_for(piece, rate) {
    expect (record.vat - vat_in(record.gross, rate)).abs() <= 0.01
  }
}
