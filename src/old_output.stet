// What the old writer writes for one hotel's night, and what the old reader finds in that.
import time { Date }
import ./legacy { Legacy, OldCategory, OldPosting, Totals }
import ./nights { Entry, Sheet }
import ./revenue_file { line_size }

// `lines` has the header, and then a line for each entry that the old writer is sent.
pub data OldOutput { lines: List<u8>, totals: Totals }

// A sale may have no record, so a sheet can have more postings than one old file holds. They then
// go in several files, whose details are joined.
pub fn OldOutput.new(sheet: Sheet, date: Date, per_file: Size) -> OldOutput {
  postings = sheet.entries.filter_map(old_posting)
  first = postings.first_items(per_file)
  var output = one_file(sheet, date, first)
  for more in postings[first.size..].chunks(per_file) {
    next = one_file(sheet, date, more)
    output.lines.extend(next.lines[line_size..])
    output.totals = output.totals.plus(next.totals)
  }

  output
}

fn one_file(sheet: Sheet, date: Date, postings: [OldPosting]) -> OldOutput {
  var file = Legacy.write(sheet.hotel, date, sheet.rates, postings)
  totals = Legacy.read(file) catch e { panic("the old reader rejects the old writer: {e.reason}") }
  file.truncate(file.size - line_size)  // This drops the trailer.
  OldOutput { lines: file, totals }
}

// The old writer hears nothing of a package's later nights or changes.
pub fn is_sent_to_old_writer(entry: Entry) -> Bool {
  match entry.event {
    :sale | :cancellation => true
    :later_night | :change(_, _) => false
  }
}

// What the old writer would have been sent.
pub fn old_posting(entry: Entry) -> OldPosting? {
  if not is_sent_to_old_writer(entry) { return none }
  category: OldCategory = match entry.account.item {
    :single(:room, _) => :room
    :single(:meal, _) => :meal
    :single(:spa, _) => :spa
    :package(_) => :package
  }

  OldPosting {
    night: entry.account.sold_on,
    reference: entry.reference,
    category,
    amount: entry.account.item.price(),
    is_cancellation: entry.event is :cancellation,
  }
}
