// Checks a nightly file with the old reader, and compares it with what the old writer writes.
import time { Date }
import ./differences { causes, old_posting }
import ./legacy { Legacy, Totals }
import ./nights { Sheet }
import ./records { total }
import ./revenue_file { line_size, max_details }
import ./terms { Category, Hotel, Reference, Sum }

// `change` is the new amounts less the old writer's.
pub data Difference { reference: Reference, change: Sum, explanations: List<Text> }

// The totals are the old reader's, for the new file and for the old writer's.
pub data Reconciliation {
  hotel: Hotel,
  date: Date,
  totals: Totals,
  old_totals: Totals,
  unchanged_postings: Size,
  differences: List<Difference>,
}

pub type Mismatch =
  | rejected(legacy.Rejected)
  | wrong_count(found: Size, expected: Size)
  | wrong_total(Category, found: Sum, expected: Sum)
  | changed_line(Size)
  | other_header
  | unexplained(Reference)
  | unexplained_total

pub Mismatch is Shown {
  fn text(self) -> Text {
    match self {
      :rejected(rejected) => "the old reader rejects line {rejected.line}: {rejected.reason}"
      :wrong_count(found, expected) => "the old reader finds {found} records, not {expected}"
      :wrong_total(category, found, expected) =>
        "the old reader's {category.name} total is {found.gross} with VAT of {found.vat}, "
          + "not {expected.gross} with VAT of {expected.vat}"
      :changed_line(number) => "line {number} isn't as it was exported"
      :other_header => "the header isn't the old writer's"
      :unexplained(reference) =>
        "nothing explains why {reference} differs from the old writer's line"
      :unexplained_total => "the differences don't add up to the change from the old writer's total"
    }
  }
}

pub fn reconcile(
  sheet: Sheet,
  date: Date,
  file: [u8],
  per_old_file: Size = max_details,
) -> Reconciliation {
  totals = checked_totals(sheet, file)
  check_unchanged(sheet, date, file)
  old_files = write_old_files(sheet, date, per_old_file)
  old_totals = total_of_old_files(old_files)
  if lines_at(file, 0, 1) != lines_at(old_files[0], 0, 1) { fail Mismatch.other_header }

  var at = 1, old_at = 0
  var differences = List<Difference>(), unchanged_postings = 0, explained = Sum {}
  for entry in sheet.entries {
    if entry.event is :later_night and entry.records.is_empty() { continue }
    old_count = if entry.event is :later_night | :change(_, _) { 0 } else { 1 }
    lines = lines_at(file, at, entry.records.size)
    old_line: [u8] = if old_count == 0 {
      []
    } else {
      lines_at(old_files[old_at / per_old_file], 1 + old_at % per_old_file, 1)
    }

    at += entry.records.size
    old_at += old_count

    // A change with no record has no line in either file, but is still listed.
    if old_count > 0 and lines == old_line {
      unchanged_postings += 1
      continue
    }

    old_sum = amounts_in(old_line)
    explanations = causes(entry, sheet.rates).map(cause => cause.explain(entry, old_sum))
    if explanations.is_empty() { fail Mismatch.unexplained(entry.reference) }
    change = total(entry.records).minus(old_sum)
    explained = explained.plus(change)
    differences.push(Difference { reference: entry.reference, change, explanations })
  }

  if old_totals.overall().plus(explained) != totals.overall() { fail Mismatch.unexplained_total }
  Reconciliation { hotel: sheet.hotel, date, totals, old_totals, unchanged_postings, differences }
}

// A sale may have no record, so a sheet can have more postings than one old file holds. With no
// postings, there's still one file.
fn write_old_files(sheet: Sheet, date: Date, per_file: Size) -> List<List<u8>> {
  postings = sheet.entries.filter_map(old_posting)
  List.filled_by(max(postings.size.ceil_div(per_file), 1), i => {
    Legacy.write(sheet.hotel, date, sheet.rates, postings[i * per_file..].first_items(per_file))
  })
}

fn total_of_old_files(old_files: [List<u8>]) -> Totals {
  var totals = Totals { details: 0, room: Sum {}, meal: Sum {}, spa: Sum {} }
  for old_file in old_files {
    found = Legacy.read(old_file) catch e {
      panic("the old reader rejects the old writer: {e.reason}")
    }

    totals = totals.plus(found)
  }

  totals
}

// The old reader's totals for a file, provided that they're the sheet's.
fn checked_totals(sheet: Sheet, file: [u8]) -> Totals {
  totals = Legacy.read(file) catch e { fail Mismatch.rejected(e) }
  records = sheet.entries.flat_map(entry => entry.records)
  if totals.details != records.size { fail Mismatch.wrong_count(totals.details, records.size) }
  for category in Category.all {
    expected = total(records.filter(record => record.category == category))
    if totals.of(category) != expected {
      fail Mismatch.wrong_total(category, totals.of(category), expected)
    }
  }

  totals
}

// Totals can't show that a saved file's references, nights, rates or padding were edited.
fn check_unchanged(sheet: Sheet, date: Date, file: [u8]) {
  exported = sheet.file(date) catch _ { panic("the old reader has counted these records") }
  for i in 0..exported.size / line_size {
    if lines_at(file, i, 1) != lines_at(exported, i, 1) { fail Mismatch.changed_line(i + 1) }
  }
}

fn lines_at(file: [u8], first: Size, count: Size) -> [u8] {
  file[first * line_size..(first + count) * line_size]
}

fn amounts_in(old_line: [u8]) -> Sum {
  if old_line.is_empty() { return Sum {} }
  Legacy.read_detail(old_line) catch e {
    panic("the old reader rejects the old writer: {e.reason}")
  }
}
