// The values that the whole program shares. Their sizes come from the fields of the nightly file.

pub type Euros = Decimal(2)

// What one posting can be for, with VAT included. A refund is negative.
pub type Amount = Euros where -999_999_999.99 <= it <= 999_999_999.99

pub type Percent = Decimal(2)
pub type Rate = Percent where 0 <= it <= 99.99

// It also names the hotel's file, so it has no lower case, which some disks ignore.
pub type Hotel = Text
  where 1 <= it.size <= 6 and it.bytes.all(c => c is 'A'..='Z' | '0'..='9'),
    "must be 1 to 6 capital letters or digits"

pub type Reference = Text
  where 1 <= it.size <= 12 and it.bytes.all(c => c is '!'..='~'),
    "must be 1 to 12 ASCII characters, with no spaces"

pub table Category | code: Str {
  room             | "ROOM"
  meal             | "MEAL"
  spa              | "SPA"
}

// One hotel's VAT rates on one night.
pub data Rates { room: Rate, meal: Rate, spa: Rate }

pub fn Rates.of(self, category: Category) -> Rate {
  claim result == [@room, @meal, @spa][Int(category)]

  match category {
    :room => @room
    :meal => @meal
    :spa => @spa
  }
}

// Some revenue, and the VAT that's included in it.
pub data Sum { gross: Euros = 0, vat: Euros = 0 }

pub fn Sum.plus(self, other: Sum) -> Sum {
  Sum { gross: @gross + other.gross, vat: @vat + other.vat }
}

pub fn Sum.minus(self, other: Sum) -> Sum {
  Sum { gross: @gross - other.gross, vat: @vat - other.vat }
}
