// The reconciliation, as the controllers read it.
import unicode
import ./reconciliation { Reconciliation }
import ./terms { Category, Sum }

pub fn report(reconciliation: Reconciliation) -> Text {
  Reconciliation { hotel, date, totals, old_totals, unchanged_postings, differences } =
    reconciliation
  var rows: List<List<Text>> = [["", "gross", "VAT", "old gross", "old VAT"]]
  for category in Category.all {
    rows.push(row(category.name, totals.of(category), old_totals.of(category)))
  }

  rows.push(row("total", totals.overall(), old_totals.overall()))

  var text =
    "{hotel} {date}: the old reader accepts {totals.details.with_noun("record", "records")}.\n"
  for line in unicode.format_table(rows, [:left, :right, :right, :right, :right]).lines() {
    text.add("  {line}\n")
  }

  text.add("  Postings with the old writer's bytes: {unchanged_postings}\n")
  if differences.is_empty() { return text + "  Differences: none\n" }

  overall = totals.overall().minus(old_totals.overall())
  text.add("  Differences: {differences.size}, adding up to {change(overall)}\n")
  for difference in differences {
    text.add("    {difference.reference}: {change(difference.change)}\n")
    for explanation in difference.explanations { text.add("      {explanation}\n") }
  }

  text
}

fn row(name: Str, new: Sum, older: Sum) -> List<Text> {
  [name, "{new.gross}", "{new.vat}", "{older.gross}", "{older.vat}"]
}

fn change(sum: Sum) -> Text { "gross {sum.gross}, VAT {sum.vat}" }
