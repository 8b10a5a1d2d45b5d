// Reads the CSV files that the command is given.
import csv

// The message says what's wrong, and on which line.
pub data BadInput { message: Text }

// A row whose cells can all be read, but which makes no sense.
pub data BadRow { reason: Text }

// `decimals` names the columns that hold euros or percentages.
pub fn each_row<T: csv.Csv + Owned>(text: Str, decimals: [Str], handle: fn(T) fails BadRow) {
  // `named_reader` reads the header by itself, so it's first checked as an ordinary row.
  var header = csv.reader(text, ',')
  _ = next_row(edit header)

  var reader = csv.named_reader(text, ',') catch e { fail BadInput { message: "{e}" } }
  for name in csv.column_names<T>() {
    if not reader.names.has(name) { fail BadInput { message: "there's no column named {name}" } }
  }

  {
    while next_row(edit reader) {
      for name in decimals {
        check_places(name, reader.get(name) else panic("T has this column"))
      }

      handle(reader.decode<T>())
    }
  } catch e {
    message = match e {
      BadInput(input) => input.message
      csv.RecordError(error) => "{error}"
      BadRow(row) => "{row.reason}, on line {reader.line}"
    }

    fail BadInput { message }
  }
}

// CSV lets a quoted cell span lines, so two ditto marks would make one row of several. A row that
// runs on may also fail to parse, on a later line that has nothing wrong with it.
fn next_row(edit reader: csv.Reader) -> Bool {
  has_row = reader.next() catch e {
    fail if e.line > reader.line { line_break(reader.line) } else { BadInput { message: "{e}" } }
  }

  if has_row and reader.row.any(cell => cell.find_in(line_ends) is not none) {
    fail line_break(reader.line)
  }

  has_row
}

const line_ends = ascii_set("\r\n")

fn line_break(line: Int) -> BadInput {
  BadInput { message: "a cell has a line break, perhaps from a stray quote, on line {line}" }
}

// Decoding alone would read 12.000 as twelve, and in Portugal it means twelve thousand.
fn check_places(column: Str, cell: Str) {
  (_, fraction) = cell.trim().cut('.')
  if fraction is some(digits) and digits.size > 2 {
    fail BadRow { reason: "{column}: must be a number with at most 2 decimal places" }
  }
}
