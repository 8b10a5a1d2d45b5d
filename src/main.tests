// These tests run the real main on a simulated machine.
import time { Date }
import server/scenarios { CommandResult, read_file, remove_file, run_command, write_file }
import ./samples { january, postings_header, prices_header, rates_csv, rates_header }
import ./end_to_end/helpers {
  Given, cancel_stay, charge, details, disk_contents, expect_harmless_refusal, export_command,
  export_night, no_books_in, reconcile_command, refused, start_books, stay, strays_on, try_export,
  try_start, unfinish, with_tool,
}
import ./changed_stays { Case }
import ./free_stays
import ./five_slips

test "an export writes a file for each hotel, and prints the reconciliation" with scenarios {
  with_tool(() => {
    result = try_start([charge])
    expect result.exit_code == 0
      and result.stdout.contains("LIS1 2027-01-08: the old reader accepts 1 record.")
    expect details(8) == [`D20270108F-1         MEAL1300000226A000026{`]
    expect read_file("books/2027-01-08/FNC1.rev")
      == "HFNC1  20270108                            \r\nT000000000000000000\{000000000000\{          \r\n"
  })
}

test "a cancellation reverses what went out, even if the old rates and prices are gone"
    with scenarios {
  with_tool(() => {
    start_books([stay])
    write_file("rates", rates_header + "LIS1,2020-01-01,25,25,25")
    write_file("prices", prices_header + "LIS1,2020-01-01,,,")
    export_night(9, [])
    export_night(10, [cancel_stay])
    expect details(8) + details(9) == [
      `D20270108P-1         ROOM0600000750{000042E`,
      `D20270108P-1         SPA 2300000375{000070A`,
      `D20270109P-1         ROOM2500000750{000150{`,
      `D20270109P-1         SPA 2500000375{000075{`,
    ]
    expect details(10) == [
      `D20270108P-1         ROOM0600000750}000042N`,
      `D20270108P-1         SPA 2300000375}000070J`,
      `D20270109P-1         ROOM2500000750}000150}`,
      `D20270109P-1         SPA 2500000375}000075}`,
    ]
  })
}

test "a night that's exported again gets its first bytes, and can't get other postings"
    with scenarios {
  with_tool(() => {
    first = try_start([charge, stay])
    first_details = details(8)
    export_night(9, [cancel_stay])
    remove_file("books/2027-01-08/LIS1.rev")
    write_file("rates", rates_csv.replace("13", "23"))
    expect try_export(8, [charge])
      == refused("2027-01-08 was already exported, with other postings")
    expect try_export(8, [charge, stay]) == CommandResult {
      ..first,
      stderr: "revenue: 2027-01-08 was exported before, and is written again unchanged\n",
    }

    expect details(8) == first_details
  })
}

test "a night is exported again even if the rates can no longer be read" with scenarios {
  with_tool(() => {
    first = try_start([charge])
    write_file("rates", "")
    expect try_export(8, [charge]).stdout == first.stdout
  })
}

test "whatever has become of the rates and prices, a night is exported again as it first was" (
  rates: List<u8>?,
  prices: List<u8>?,
) with scenarios {
  with_tool(() => {
    first = try_start([charge, stay])
    first_details = details(8)
    remove_file("books/2027-01-08/LIS1.rev")
    for (name, now) in [("rates", rates), ("prices", prices)] {
      if now is some(contents) { write_file(name, contents) } else { remove_file(name) }
    }

    again = run_command(export_command(8, [charge, stay], Given { first_night: each(false, true) }))
    expect again.exit_code == 0 and again.stdout == first.stdout and details(8) == first_details
  })
}

test "no night can be skipped or added before the first" with scenarios {
  with_tool(() => {
    start_books([stay])
    expect try_export(each(7, 10), [])
      == refused("nights go out one after another, and the latest is 2027-01-08")
  })
}

const first_report = """
  LIS1 2027-01-08: the old reader accepts 2 records.
            gross   VAT  old gross  old VAT
    room    95.00  5.38     250.00    14.15
    meal    30.00  3.45       0.00     0.00
    spa      0.00  0.00       0.00     0.00
    total  125.00  8.83     250.00    14.15
    Postings with the old writer's bytes: 0
    Differences: 1, adding up to gross -125.00, VAT -5.32
      P-1: gross -125.00, VAT -5.32
        A package of 250.00 has room 95.00, meal 30.00 tonight, and 125.00 on later nights. The old writer books it all tonight as a room.

  """

const second_report = """
  LIS1 2027-01-09: the old reader accepts 2 records.
            gross   VAT  old gross  old VAT
    room    95.00  5.38       0.00     0.00
    meal    30.00  3.45       0.00     0.00
    spa      0.00  0.00       0.00     0.00
    total  125.00  8.83       0.00     0.00
    Postings with the old writer's bytes: 0
    Differences: 1, adding up to gross 125.00, VAT 8.83
      P-1: gross 125.00, VAT 8.83
        A package of 250.00 has room 95.00, meal 30.00 tonight, and 0.00 on later nights. The old writer booked it all on 2027-01-08.

  """

test "a stay goes out in full, though each of the owner's three slips is made" with scenarios {
  with_tool(() => {
    write_file("rates", rates_header + "LIS1,2027-01-01,6,13,23\n")
    write_file("prices", prices_header + "LIS1,2027-01-01,95,30,65\n")
    sale = "LIS1,P-1,package,250.00,2,1,2,0"
    expect try_start([sale]) == CommandResult { stdout: first_report }

    expect_harmless_refusal(export_command(9, [], Given { books: "bookz" }), no_books_in("bookz"))
    expect_harmless_refusal(
      export_command(9, [], Given { first_night: true }),
      "--first-night is only for these books' first night, 2027-01-08",
    )

    expect_harmless_refusal(
      export_command(9, [], Given { rates: "prices", prices: "rates" }),
      "prices: there's no column named room_vat",
    )

    expect_harmless_refusal(
      export_command(9, [], Given { prices: "rates" }),
      "rates: there's no column named room",
    )

    expect try_export(9, []) == CommandResult { stdout: second_report }
    again = try_start([sale])
    expect again.exit_code == 0 and again.stdout == first_report

    write_file("books/2027-01-09/LIS1-copy.REV", "a stray copy\n")
    expect_harmless_refusal(reconcile_command(9), strays_on(9, "LIS1-copy.REV"))
  })
}

// Saves the case's postings, and returns the command that exports them.
fn Case.command(self) -> Text {
  write_file("postings", postings_header + @rows.map(row => "{@night},{row}\n").join(""))
  night = Date.parse(@night) else panic("it's a date")
  Given { first_night: @night == "2027-01-30" }.command(night)
}

// Exports each case in turn, and then repeats and reconciles them all.
fn expect_outcomes(cases: [Case]) {
  for case in cases {
    match case.outcome {
      :report(report) => expect run_command(case.command()) == CommandResult { stdout: report }
      :refusal(message) => expect_harmless_refusal(case.command(), message)
    }
  }

  first_files = files_in_books()
  for case in cases {
    :report(report) = case.outcome else {
      expect run_command(case.command())
        == refused("{case.night} was already exported, with other postings")
      continue
    }

    expect run_command(case.command()).stdout == report and files_in_books() == first_files
    expect run_command("reconcile {case.night} --books books") == CommandResult { stdout: report }
  }
}

test "the owner's stays are changed, and every night then repeats and reconciles as it was"
    with scenarios {
  with_tool(() => {
    write_file("rates", rates_header + changed_stays.rates)
    write_file("prices", prices_header + changed_stays.prices)
    expect_outcomes(changed_stays.cases)
    file = read_file("books/2027-02-02/LIS1.rev") else panic("it was exported")
    expect file.lines().has(`D20270130P-1         ROOM0600000000J000000}`)
  })
}

test "the owner's free stays have no records, and every night repeats and reconciles as it was"
    with scenarios {
  with_tool(() => {
    write_file("rates", rates_header + free_stays.rates)
    write_file("prices", prices_header + free_stays.prices)
    expect_outcomes(free_stays.cases)
    expect read_file("books/2027-01-31/LIS1.rev")
      == "HLIS1  20270131                            \r\nT000000000000000000\{000000000000\{          \r\n"
    file = read_file("books/2027-02-01/LIS1.rev") else panic("it was exported")
    expect file.lines() is [_, `D20270201T-1         ROOM0700000000A000000{`, _]
  })
}

fn files_in_books() -> Map<Text, List<u8>> {
  var files = disk_contents().0
  files.retain((path, _) => path.starts_with("books/"))
  expect not files.is_empty()
  files
}

test "the owner's slips in the inputs are refused, and the corrected night goes out and repeats"
    with scenarios {
  with_tool(() => {
    for (name, text) in five_slips.files() { write_file(name, text) }
    usual = Given { postings: "quiet.csv", rates: "rates.csv", prices: "prices.csv" }
    first = Given { ..usual, first_night: true, postings: "postings.csv" }
    corrected = Given { ..first, postings: "quoted.csv" }

    lisbon = Given { ..first, postings: "lis.csv" }
    twice = run_command(lisbon.command(january(8)) + " --postings fnc.csv")
    expect twice.exit_code == 2 and twice.stdout == "" and twice.stderr.contains("--postings")
    expect_harmless_refusal(
      Given { ..first, rates: "fractions.csv" }.command(january(8)),
      "fractions.csv: room_vat: must be 0 or at least 1, as in 6 for 6%, on line 2",
    )

    expect_harmless_refusal(
      Given { ..first, rates: "mistyped-rates.csv" }.command(january(8)),
      "prices.csv: there's no row for LISI",
    )

    expect_harmless_refusal(
      Given { ..first, postings: "ditto.csv" }.command(january(8)),
      "ditto.csv: a cell has a line break, perhaps from a stray quote, on line 3",
    )

    expect run_command(corrected.command(january(8))) == CommandResult { stdout: five_slips.report }
    expect_harmless_refusal(
      Given { ..usual, prices: "mistyped-prices.csv" }.command(january(9)),
      "rates.csv: there's no row for LISI",
    )

    expect_harmless_refusal(
      Given { ..usual, rates: "later-fraction.csv" }.command(january(9)),
      "later-fraction.csv: spa_vat: must be 0 or at least 1, as in 6 for 6%, on line 4",
    )

    if each(false, true) { unfinish(8) }
    both_wrong = Given { ..corrected, rates: "later-fraction.csv", prices: "mistyped-prices.csv" }
    again = run_command(both_wrong.command(january(8)))
    expect again.exit_code == 0 and again.stdout == five_slips.report
  })
}
