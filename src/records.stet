// Turns revenue into the records that a nightly file can hold.
import time { Date }
import ./terms { Amount, Category, Euros, Rate }

pub const field_limit: Euros = 99_999.99
pub type FieldAmount = Euros where -field_limit <= it <= field_limit

// One detail line, apart from its reference. The night is the one on which the revenue was earned.
pub data Record {
  night: Date,
  category: Category,
  rate: Rate,
  gross: FieldAmount,
  vat: FieldAmount,
} where 0 <= vat <= gross or gross <= vat <= 0

// The VAT that's included in a gross amount.
pub fn vat_in(gross: Amount, rate: Rate) -> Amount {
  // It's the nearest cent to gross × rate / (100% + rate), and half a cent rounds away from zero.
  spec whole = 10_000 + rate.units
  spec excess = 2 * (result.units * whole - gross.units * rate.units)
  claim if gross >= 0 { -whole < excess <= whole } else { -whole <= excess < whole }
  claim 0 <= result <= gross or gross <= result <= 0

  gross.mul_div(rate.units, 10_000 + rate.units, :half_up) else panic("VAT is less than the gross")
}

expect vat_in(106, 6) == 6
expect vat_in(0.13, 4) == 0.01 and vat_in(-0.13, 4) == -0.01 and vat_in(0.12, 4) == 0
