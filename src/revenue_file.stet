// The new writer. legacy/revfile.h describes the format.
import time { Date }
import ./records { Record }
import ./terms { Euros, Hotel, Reference, Sum }

pub const line_size = 45
pub const max_details = 999_999

// The trailer can't count any more details.
pub data Full {}

pub type Writer { text: Text, details: Size = 0, total: Sum = Sum {} }

pub fn Writer.new(hotel: Hotel, night: Date) -> Writer {
  Writer { text: line("H{hotel.pad_end(6)}{night_field(night)}") }
}

pub fn Writer.add(edit self, reference: Reference, record: Record) {
  if @details == max_details { fail Full {} }
  @text.add(detail(reference, record))
  @details += 1
  @total = Sum { gross: @total.gross + record.gross, vat: @total.vat + record.vat }
}

pub fn Writer.finish(take self) -> Text {
  gross = amount_field(@total.gross, 13, @total.gross < 0)
  vat = amount_field(@total.vat, 13, @total.vat < 0)
  trailer = line("T{@details.zero_pad(6)}{gross}{vat}")
  take @text + trailer
}

fn detail(reference: Reference, record: Record) -> Text {
  // The old writer gives both amounts the gross's sign, so a refund with no VAT has a negative
  // zero.
  is_negative = record.gross < 0
  tax = "{record.category.code.pad_end(4)}{record.rate.units.zero_pad(4)}"
  amounts = amount_field(record.gross, 7, is_negative) + amount_field(record.vat, 7, is_negative)
  line("D{night_field(record.night)}{reference.pad_end(12)}{tax}{amounts}")
}

fn line(fields: Str) -> Text { fields.pad_end(line_size - 2) + "\r\n" }

fn night_field(night: Date) -> Text {
  "{night.year.zero_pad(4)}{night.month.zero_pad(2)}{night.day.zero_pad(2)}"
}

// The last character stands for both the last digit and the sign.
fn amount_field(amount: Euros, width: Int, is_negative: Bool) -> Text {
  cents = amount.units.abs()
  endings = if is_negative { `}JKLMNOPQR` } else { `{ABCDEFGHI` }
  "{(cents / 10).zero_pad(width - 1)}{Char(endings[cents % 10])}"
}
