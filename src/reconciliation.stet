// Checks a nightly file with the old reader, and compares it with what the old writer writes.
import time { Date }
import ./differences { causes }
import ./legacy { Legacy, Totals }
import ./nights { Entry, Sheet }
import ./old_output { OldOutput, is_sent_to_old_writer }
import ./records { total }
import ./revenue_file { line_size, max_details }
import ./terms { Category, Hotel, Rates, Reference, Sum }

// `change` is the new amounts less the old writer's.
pub data Difference { reference: Reference, change: Sum, explanations: List<Text> }

// The totals are the old reader's, for the new file and for the old writer's.
pub data Reconciliation {
  hotel: Hotel,
  date: Date,
  totals: Totals,
  old_totals: Totals,
  unchanged_postings: Size,
  differences: List<Difference>,
}

pub type Mismatch =
  | rejected(legacy.Rejected)
  | wrong_count(found: Size, expected: Size)
  | wrong_total(Category, found: Sum, expected: Sum)
  | changed_line(Size)
  | other_header
  | unexplained(Reference)
  | unexplained_total

pub Mismatch is Shown {
  fn text(self) -> Text {
    match self {
      :rejected(rejected) => "the old reader rejects line {rejected.line}: {rejected.reason}"
      :wrong_count(found, expected) => "the old reader finds {found} records, not {expected}"
      :wrong_total(category, found, expected) =>
        "the old reader's {category.name} total is {found.gross} with VAT of {found.vat}, "
          + "not {expected.gross} with VAT of {expected.vat}"
      :changed_line(number) => "line {number} isn't as it was exported"
      :other_header => "the header isn't the old writer's"
      :unexplained(reference) =>
        "nothing explains why {reference} differs from the old writer's line"
      :unexplained_total => "the differences don't add up to the change from the old writer's total"
    }
  }
}

// Only a test sets `per_old_file`, so that a few postings are enough to fill several old files.
pub fn reconcile(
  sheet: Sheet,
  date: Date,
  file: [u8],
  per_old_file: Size = max_details,
) -> Reconciliation {
  totals = checked_totals(sheet, file)
  check_unchanged(sheet, date, file)
  OldOutput { lines: old_lines, totals: old_totals } = OldOutput(sheet, date, per_old_file)
  if line_at(file, 0) != line_at(old_lines, 0) { fail Mismatch.other_header }

  var differences = List<Difference>(), unchanged_postings = 0
  each_pair(sheet, file[line_size..], old_lines[line_size..], pair => match pair.compare() {
    :same => unchanged_postings += 1
    :different => differences.push(pair.explain(sheet.rates))
    :unlisted => {}
  })

  var explained = Sum {}
  for difference in differences { explained = explained.plus(difference.change) }
  if old_totals.overall().plus(explained) != totals.overall() { fail Mismatch.unexplained_total }
  Reconciliation { hotel: sheet.hotel, date, totals, old_totals, unchanged_postings, differences }
}

// An entry with its lines in the new file, and the old writer's line if it has one.
data Pair { entry: read Entry, lines: [u8], old_line: [u8]? }

// Both writers' details are in the order of the sheet's entries.
fn each_pair(sheet: Sheet, details: [u8], old_details: [u8], handle: fn(Pair) fails Mismatch) {
  var unread = Lines { rest: details }, old_unread = Lines { rest: old_details }
  for entry in sheet.entries {
    lines = unread.next(entry.records.size)
    old_line = if is_sent_to_old_writer(entry) { some(old_unread.next(1)) } else { none }
    handle(Pair { entry, lines, old_line })
  }
}

data Lines { rest: [u8] }

fn Lines.next(edit self, count: Size) -> [u8] {
  lines = @rest[..count * line_size]
  @rest = @rest[lines.size..]
  lines
}

type Comparison = same | different | unlisted

// A change with no record has no line in either file, but is still listed. A later night isn't.
fn Pair.compare(self) -> Comparison {
  if @entry.event is :later_night and @lines.is_empty() { return :unlisted }
  if @old_line is some(old_line) and @lines == old_line { :same } else { :different }
}

fn Pair.explain(self, rates: Rates) -> Difference {
  old_sum = if @old_line is some(old_line) { amounts_in(old_line) } else { Sum {} }
  explanations = causes(@entry, rates).map(cause => cause.explain(@entry, old_sum))
  if explanations.is_empty() { fail Mismatch.unexplained(@entry.reference) }
  change = total(@entry.records).minus(old_sum)
  Difference { reference: @entry.reference, change, explanations }
}

// The old reader's totals for a file, provided that they're the sheet's.
fn checked_totals(sheet: Sheet, file: [u8]) -> Totals {
  totals = Legacy.read(file) catch e { fail Mismatch.rejected(e) }
  records = sheet.entries.flat_map(entry => entry.records)
  if totals.details != records.size { fail Mismatch.wrong_count(totals.details, records.size) }
  for category in Category.all {
    expected = total(records.filter(record => record.category == category))
    if totals.of(category) != expected {
      fail Mismatch.wrong_total(category, totals.of(category), expected)
    }
  }

  totals
}

// Totals can't show that a saved file's references, nights, rates or padding were edited.
fn check_unchanged(sheet: Sheet, date: Date, file: [u8]) {
  exported = sheet.file(date) catch _ { panic("the old reader has counted these records") }
  for i in 0..exported.size / line_size {
    if line_at(file, i) != line_at(exported, i) { fail Mismatch.changed_line(i + 1) }
  }
}

fn line_at(file: [u8], index: Size) -> [u8] { file[index * line_size..(index + 1) * line_size] }

fn amounts_in(old_line: [u8]) -> Sum {
  Legacy.read_detail(old_line) catch e {
    panic("the old reader rejects the old writer: {e.reason}")
  }
}
