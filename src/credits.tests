import ./records { Piece, records_for, total }
import ./samples { january }
import ./terms { Amount }

fn piece(day: Int, category: Category, rate: Rate, gross: Amount) -> List<Record> {
  records_for(Piece { night: january(day), category, gross }, rate)
}

fn lines(refunds: [Record]) -> List<Text> {
  refunds.map(
    refund => "{refund.night.day} {refund.category.name} {refund.rate}% {refund.gross} {refund.vat}"
  )
}

test "a credit is shared in proportion, with each piece's date, category and first rate" {
  exported = piece(8, :room, 6, 212) + piece(8, :meal, 13, 22.60) + piece(9, :room, 10, 110)
  expect lines(credit(exported, 172.30))
    == ["8 room 6.00% -106.00 -6.00", "8 meal 13.00% -11.30 -1.30", "9 room 10.00% -55.00 -5.00"]
}

test "a spare cent goes to the earliest piece on a tie, and the next credit sees what remains" {
  var exported = piece(8, :room, 6, 10) + piece(8, :spa, 23, 10) + piece(9, :room, 6, 10)
  for heading in ["8 room 6.00%", "8 spa 23.00%", "9 room 6.00%"] {
    refunds = credit(exported, 0.01)
    expect lines(refunds) == ["{heading} -0.01 0.00"]
    exported.append(refunds)
  }
}

test "a piece of 0.00 gets no refund" {
  expect lines(credit(piece(8, :room, 6, 0) + piece(9, :room, 6, 106), 106))
    == ["9 room 6.00% -106.00 -6.00"]
}

test "a refund's VAT leaves the VAT on what remains, and isn't rounded by itself" {
  expect lines(credit(piece(8, :room, 4, 0.13), 0.01)) == ["8 room 4.00% -0.01 -0.01"]
  expect lines(credit(piece(8, :room, 4, 0.26), 0.13)) == ["8 room 4.00% -0.13 0.00"]
}

test "a piece that took several records is one piece, and a large share is split" {
  exported = piece(8, :room, 6, 99_999.99) + piece(8, :meal, 13, 199_999.98)
  expect lines(credit(exported, 0.01)) == ["8 meal 13.00% -0.01 0.00"]
  expect credit(exported, 180_000).map(refund => refund.gross) == [-60_000, -99_999.99, -20_000.01]
  expect credit(exported, 299_999.97).size == 3
  expect credit(piece(8, :spa, 99.99, 999_999_999.99), 999_999_999.98).size == 10_001
}

type Cents = Int where 0 <= it <= 25_000_000

test "after any credits, each piece has zero or more, and the VAT on that" (
  nights: [(Cents, Rate); 4],
  amounts: List<Cents>,
) {
  var exported = List<Record>()
  for i, (cents, rate) in nights {
    exported.append(piece(8 + i, :room, rate, Amount.units(cents)))
  }

  for cents in amounts {
    whole = total(exported).gross
    amount = min(Euros.units(cents), whole)
    if amount == 0 { continue }
    exported.append(credit(exported, amount))
    expect total(exported).gross == whole - amount
    for i, (_, rate) in nights {
      left = total(exported.filter(record => record.night == january(8 + i)))
      expect left.gross >= 0 and left.vat == vat_in(left.gross, rate)
    }
  }
}
