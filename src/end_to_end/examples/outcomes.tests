// Runs an example that's a list of exports, each with the report or the refusal that it has to get.
import time { Date }
import server/scenarios { CommandResult, run_command, write_file }
import /src/samples { postings_on }
import ../helpers { Given, disk_contents, expect_harmless_refusal, refused }

pub type Outcome = report(Text) | refusal(Text)
pub data Case { night: Text, rows: List<Text>, outcome: Outcome }

// The examples' books start on this night.
const first_night = "2027-01-30"

// Saves the case's postings, and returns the command that exports them.
fn Case.command(self) -> Text {
  night = Date.parse(@night) else panic("it's a date")
  write_file("postings", postings_on(night, @rows.map(row => row[..])))
  Given { first_night: @night == first_night }.command(night)
}

fn files_in_books() -> Map<Text, List<u8>> {
  var files = disk_contents().0
  files.retain((path, _) => path.starts_with("books/"))
  expect not files.is_empty()
  files
}

// Exports each case in turn, and then repeats and reconciles them all.
pub fn expect_outcomes(cases: [Case]) {
  for case in cases {
    match case.outcome {
      :report(report) => expect run_command(case.command()) == CommandResult { stdout: report }
      :refusal(message) => expect_harmless_refusal(case.command(), message)
    }
  }

  first_files = files_in_books()
  for case in cases {
    :report(report) = case.outcome else {
      expect run_command(case.command())
        == refused("{case.night} was already exported, with other postings")
      continue
    }

    expect run_command(case.command()).stdout == report and files_in_books() == first_files
    expect run_command("reconcile {case.night} --books books") == CommandResult { stdout: report }
  }
}
