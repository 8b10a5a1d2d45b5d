// Reads the CSV files that the command is given.
import csv

// The message says what's wrong, and on which line.
pub data BadInput { message: Text }

// A row whose cells can all be read, but which makes no sense.
pub data BadRow { reason: Text }

// `decimals` names the columns that hold euros or percentages.
pub fn each_row<T: csv.Csv + Owned>(text: Str, decimals: [Str], handle: fn(T) fails BadRow) {
  var reader = csv.named_reader(text, ',') catch e { fail BadInput { message: "{e}" } }
  for name in csv.column_names<T>() {
    if not reader.names.has(name) { fail BadInput { message: "there's no column named {name}" } }
  }

  {
    while reader.next() {
      for name in decimals {
        check_places(name, reader.get(name) else panic("T has this column"))
      }

      handle(reader.decode<T>())
    }
  } catch e {
    message = match e {
      csv.ParseError(error) => "{error}"
      csv.RecordError(error) => "{error}"
      BadRow(row) => "{row.reason}, on line {reader.line}"
    }

    fail BadInput { message }
  }
}

// Decoding alone would read 12.000 as twelve, and in Portugal it means twelve thousand.
fn check_places(column: Str, cell: Str) {
  (_, fraction) = cell.trim().cut('.')
  if fraction is some(digits) and digits.size > 2 {
    fail BadRow { reason: "{column}: must be a number with at most 2 decimal places" }
  }
}
