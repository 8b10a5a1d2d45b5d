// The owner's example of inputs that have to be refused, with the report of the corrected night.
import server/scenarios { CommandResult, run_command, write_file }
import /src/samples { january, postings_csv, postings_with_notes, prices_header, rates_header }
import ../helpers { Given, expect_harmless_refusal, unfinish, with_tool }

const posted: List<Text> = [
  "LIS1,F-1,room,120.00,,,,", "LIS1,F-2,room,120.00,,,,", "LIS1,F-3,room,120.00,,,,",
  "LIS1,P-1,package,250.00,2,,2,", "FNC1,F-1,meal,22.00,,,,", "FNC1,F-2,spa,101.00,,,,",
]

const rates = rates_header + "LIS1,2027-01-01,6.00,13.00,23.00\nFNC1,2027-01-01,4.00,0.00,1.00\n"
const prices = prices_header + "LIS1,2027-01-01,95.00,30.00,65.00\nFNC1,2027-01-01,,,\n"

fn files() -> List<(Text, Text)> {
  rows = posted.map(row => row[..])
  [
    ("lis.csv", postings_csv(8, rows[..4])),
    ("fnc.csv", postings_csv(8, rows[4..])),
    ("postings.csv", postings_csv(8, rows)),
    ("ditto.csv", postings_with_notes(8, rows, ["tour group", `"`, `"`, "", "", ""])),
    (
      "quoted.csv",
      postings_with_notes(8, rows, [`"tour group, late"`, `""""`, `""""`, "", "", ""]),
    ),
    ("quiet.csv", postings_csv(9, [])),
    ("rates.csv", rates),
    ("prices.csv", prices),
    ("fractions.csv", rates.replace("6.00,13.00,23.00", "0.06,0.13,0.23")),
    ("later-fraction.csv", rates + "FNC1,2027-06-01,4.00,12.00,0.99\n"),
    ("mistyped-rates.csv", rates + "LISI,2027-01-09,7.00,13.00,23.00\n"),
    ("mistyped-prices.csv", prices + "LISI,2027-01-09,140.00,30.00,65.00\n"),
  ]
}

const report = """
  FNC1 2027-01-08: the old reader accepts 2 records.
            gross   VAT  old gross  old VAT
    room     0.00  0.00       0.00     0.00
    meal    22.00  0.00      22.00     0.00
    spa    101.00  1.00     101.00     1.00
    total  123.00  1.00     123.00     1.00
    Postings with the old writer's bytes: 2
    Differences: none

  LIS1 2027-01-08: the old reader accepts 5 records.
            gross    VAT  old gross  old VAT
    room   455.00  25.75     610.00    34.52
    meal    30.00   3.45       0.00     0.00
    spa      0.00   0.00       0.00     0.00
    total  485.00  29.20     610.00    34.52
    Postings with the old writer's bytes: 3
    Differences: 1, adding up to gross -125.00, VAT -5.32
      P-1: gross -125.00, VAT -5.32
        A package of 250.00 has room 95.00, meal 30.00 tonight, and 125.00 on later nights. The old writer books it all tonight as a room.

  """

test "split postings, fractions, mistyped hotels and ditto marks are refused until corrected"
    with scenarios {
  with_tool(() => {
    for (name, text) in files() { write_file(name, text) }
    usual = Given { postings: "quiet.csv", rates: "rates.csv", prices: "prices.csv" }
    first = Given { ..usual, first_night: true, postings: "postings.csv" }
    corrected = Given { ..first, postings: "quoted.csv" }

    lisbon = Given { ..first, postings: "lis.csv" }
    twice = run_command(lisbon.command(january(8)) + " --postings fnc.csv")
    expect twice.exit_code == 2 and twice.stdout == "" and twice.stderr.contains("--postings")
    expect_harmless_refusal(
      Given { ..first, rates: "fractions.csv" }.command(january(8)),
      "fractions.csv: room_vat: must be 0 or at least 1, as in 6 for 6%, on line 2",
    )

    expect_harmless_refusal(
      Given { ..first, rates: "mistyped-rates.csv" }.command(january(8)),
      "prices.csv: there's no row for LISI",
    )

    expect_harmless_refusal(
      Given { ..first, postings: "ditto.csv" }.command(january(8)),
      "ditto.csv: a cell has a line break, perhaps from a stray quote, on line 3",
    )

    expect run_command(corrected.command(january(8))) == CommandResult { stdout: report }
    expect_harmless_refusal(
      Given { ..usual, prices: "mistyped-prices.csv" }.command(january(9)),
      "rates.csv: there's no row for LISI",
    )

    expect_harmless_refusal(
      Given { ..usual, rates: "later-fraction.csv" }.command(january(9)),
      "later-fraction.csv: spa_vat: must be 0 or at least 1, as in 6 for 6%, on line 4",
    )

    if each(false, true) { unfinish(8) }
    both_wrong = Given { ..corrected, rates: "later-fraction.csv", prices: "mistyped-prices.csv" }
    again = run_command(both_wrong.command(january(8)))
    expect again.exit_code == 0 and again.stdout == report
  })
}
