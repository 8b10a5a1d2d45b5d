// The new writer. legacy/revfile.h describes the format.
import time { Date }
import ./layout { Detail }
import ./records { Record }
import ./terms { Euros, Hotel, Reference, Sum }

pub const line_size = 45
pub const max_details = 999_999

// The trailer can't count any more details.
pub data Full {}

pub type Writer {
  text: Text,
  details: Size = 0,
  total: Sum = Sum {},
  pub readonly hotel: ProofOnly<Hotel>,
  pub readonly night: ProofOnly<Date>,
  pub readonly written: ProofOnly<List<Detail>> = proof_only([]),
}
  claim layout.is_body(@text, @hotel, @night, @written)
  claim @details == @written.size
  claim @total.gross.units == @written.sum(each => each.record.gross.units)
  claim @total.vat.units == @written.sum(each => each.record.vat.units)
  // The trailer's fields have room for the count and the totals.
  claim @details <= max_details
  claim @total.gross.units.abs() <= @details * 9_999_999
  claim @total.vat.units.abs() <= @details * 9_999_999

pub fn Writer.new(hotel: Hotel, night: Date) -> Writer {
  claim result.hotel == hotel and result.night == night and result.written.is_empty()

  Writer { text: header(hotel, night), hotel: proof_only(hotel), night: proof_only(night) }
}

pub fn Writer.add(edit self, reference: Reference, record: Record) {
  claim fails == (old @written.size == 999_999)
  claim if succeeds { @written == old @written + [Detail { reference, record }] }
  claim @hotel == old @hotel and @night == old @night

  if @details == max_details { fail Full {} }
  @text.add(detail(reference, record))
  @details += 1
  @total = Sum { gross: @total.gross + record.gross, vat: @total.vat + record.vat }
  @written = proof_only(@written + [Detail { reference, record }])
}

pub fn Writer.finish(take self) -> Text {
  claim layout.is_file(result, @hotel, @night, @written)

  proof number_fits(@details, 6)
  gross = amount_field(@total.gross, 13, @total.gross < 0)
  vat = amount_field(@total.vat, 13, @total.vat < 0)
  trailer = line("T{@details.zero_pad(6)}{gross}{vat}")
  take @text + trailer
}

fn header(hotel: Hotel, night: Date) -> Text {
  claim layout.is_header(result, hotel, night)

  proof text_fits(hotel, 6)
  line("H{hotel.pad_end(6)}{night_field(night)}")
}

fn detail(reference: Reference, record: Record) -> Text {
  claim layout.is_detail(result, reference, record)

  proof number_fits(record.rate.units, 4)
  proof text_fits(reference, 12)
  proof text_fits(record.category.code, 4)

  // The old writer gives both amounts the gross's sign, so a refund with no VAT has a negative
  // zero.
  is_negative = record.gross < 0
  tax = "{record.category.code.pad_end(4)}{record.rate.units.zero_pad(4)}"
  amounts = amount_field(record.gross, 7, is_negative) + amount_field(record.vat, 7, is_negative)
  line("D{night_field(record.night)}{reference.pad_end(12)}{tax}{amounts}")
}

fn line(fields: Str) -> Text {
  proved require fields.is_ascii()
  claim result == fields.bytes + repeated_byte(' ', 43 - fields.size) + "\r\n"

  proof text_fits(fields, 43)
  fields.pad_end(line_size - 2) + "\r\n"
}

fn night_field(night: Date) -> Text {
  claim layout.has_night(result, night) and result.is_ascii()

  proof number_fits(night.year, 4)
  proof number_fits(night.month, 2)
  proof number_fits(night.day, 2)
  "{night.year.zero_pad(4)}{night.month.zero_pad(2)}{night.day.zero_pad(2)}"
}

// The last character stands for both the last digit and the sign.
fn amount_field(amount: Euros, width: Int, is_negative: Bool) -> Text {
  proved require 2 <= width <= 13 and amount.units.abs() < 10.power(width)
  proved require if is_negative { amount <= 0 } else { amount >= 0 }
  claim result.size == width and result.is_ascii()
  claim layout.cents_in(result) == amount.units
  claim layout.is_minus(result[width - 1]) == is_negative

  cents = amount.units.abs()
  proof number_fits(cents / 10, width - 1)
  endings = if is_negative { `}JKLMNOPQR` } else { `{ABCDEFGHI` }
  "{(cents / 10).zero_pad(width - 1)}{Char(endings[cents % 10])}"
}

proof fn number_fits(number: Int, width: Int) {
  require 1 <= width <= 13, 0 <= number < 10.power(width)
  claim zero_padded(number, width).size == width
  claim zero_padded(number, width).parse_digits(10) == number
  claim zero_padded(number, width).is_ascii()

  number_reads_back(number, width)
}

// `pad_end` counts characters, and a field's width is in bytes.
proof fn text_fits(text: [u8], width: Int) {
  require text.is_ascii()
  claim text.pad_end(width, ' ') == text + repeated_byte(' ', width - text.size)
}
