// What a nightly file's bytes mean, as legacy/revfile.h gives it. The writer is proved against
// this, so it mustn't share any code or constants with the writer.
import time { Date }
import ./records { Record }
import ./terms { Category, Reference }

// The cents in an amount's field, whose last character is its last digit and its sign together.
pub spec fn cents_in(field: [u8]) -> Int? {
  ending = try field.last()
  tens = try field[..field.size - 1].parse_digits(10)
  match ending {
    '{' => 10 * tens
    'A'..='I' => 10 * tens + 1 + (ending - 'A')
    '}' => -(10 * tens)
    'J'..='R' => -(10 * tens + 1 + (ending - 'J'))
    else => none
  }
}

// This tells a negative zero from a positive one.
pub spec fn is_minus(ending: u8) -> Bool { ending is '}' | 'J'..='R' }

pub spec fn has_text(field: [u8], text: [u8]) -> Bool {
  field == text + repeated_byte(' ', field.size - text.size)
}

pub spec fn has_night(field: [u8], night: Date) -> Bool {
  field.size == 8
    and field[..4].parse_digits(10) == night.year
    and field[4..6].parse_digits(10) == night.month
    and field[6..].parse_digits(10) == night.day
}

pub spec fn has_category(field: [u8], category: Category) -> Bool {
  match category {
    :room => field == "ROOM"
    :meal => field == "MEAL"
    :spa => field == "SPA "
  }
}

pub spec fn is_line(line: [u8], kind: u8) -> Bool {
  line.size == 45 and line[0] == kind and line[43..] == "\r\n"
}

pub spec fn is_detail(line: [u8], reference: [u8], record: Record) -> Bool {
  is_line(line, 'D')
    and has_night(line[1..9], record.night)
    and has_text(line[9..21], reference)
    and has_category(line[21..25], record.category)
    and line[25..29].parse_digits(10) == record.rate.units
    and cents_in(line[29..36]) == record.gross.units
    and cents_in(line[36..43]) == record.vat.units
    // As in the old writer, both amounts have the sign of the gross, even if they're zero.
    and is_minus(line[35]) == (record.gross < 0)
    and is_minus(line[42]) == (record.gross < 0)
}

pub data Detail { reference: Reference, record: Record }

pub spec fn is_header(line: [u8], hotel: [u8], night: Date) -> Bool {
  is_line(line, 'H')
    and has_text(line[1..7], hotel)
    and has_night(line[7..15], night)
    and has_text(line[15..43], "")
}

pub spec fn is_trailer(line: [u8], details: [Detail]) -> Bool {
  gross = details.sum(detail => detail.record.gross.units)
  vat = details.sum(detail => detail.record.vat.units)
  is_line(line, 'T')
    and line[1..7].parse_digits(10) == details.size
    and cents_in(line[7..20]) == gross
    and cents_in(line[20..33]) == vat
    // As in the old writer, each total has its own sign, and a zero is positive.
    and is_minus(line[19]) == (gross < 0)
    and is_minus(line[32]) == (vat < 0)
    and has_text(line[33..43], "")
}

// All of a file but its trailer.
pub spec fn is_body(body: [u8], hotel: [u8], night: Date, details: [Detail]) -> Bool {
  body.size == 45 * (details.size + 1)
    and is_header(body[..45], hotel, night)
    and every i, detail in details {
      is_detail(body[45 * (i + 1)..45 * (i + 2)], detail.reference, detail.record)
    }
}

pub spec fn is_file(file: [u8], hotel: [u8], night: Date, details: [Detail]) -> Bool {
  file.size >= 45
    and is_body(file[..file.size - 45], hotel, night, details)
    and is_trailer(file[file.size - 45..], details)
}
