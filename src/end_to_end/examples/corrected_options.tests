// The owner's example of options that have to be refused, with the corrected nights' reports.
import server/scenarios { CommandResult, write_file }
import /src/samples { prices_header, rates_header }
import ../helpers {
  Given, expect_harmless_refusal, export_command, no_books_in, reconcile_command, strays_on,
  try_export, try_start, with_tool,
}

const first_report = """
  LIS1 2027-01-08: the old reader accepts 2 records.
            gross   VAT  old gross  old VAT
    room    95.00  5.38     250.00    14.15
    meal    30.00  3.45       0.00     0.00
    spa      0.00  0.00       0.00     0.00
    total  125.00  8.83     250.00    14.15
    Postings with the old writer's bytes: 0
    Differences: 1, adding up to gross -125.00, VAT -5.32
      P-1: gross -125.00, VAT -5.32
        A package of 250.00 has room 95.00, meal 30.00 tonight, and 125.00 on later nights. The old writer books it all tonight as a room.

  """

const second_report = """
  LIS1 2027-01-09: the old reader accepts 2 records.
            gross   VAT  old gross  old VAT
    room    95.00  5.38       0.00     0.00
    meal    30.00  3.45       0.00     0.00
    spa      0.00  0.00       0.00     0.00
    total  125.00  8.83       0.00     0.00
    Postings with the old writer's bytes: 0
    Differences: 1, adding up to gross 125.00, VAT 8.83
      P-1: gross 125.00, VAT 8.83
        A package of 250.00 has room 95.00, meal 30.00 tonight, and 0.00 on later nights. The old writer booked it all on 2027-01-08.

  """

test "a stay goes out in full after a wrong folder, a late --first-night and mixed-up files"
    with scenarios {
  with_tool(() => {
    write_file("rates", rates_header + "LIS1,2027-01-01,6,13,23\n")
    write_file("prices", prices_header + "LIS1,2027-01-01,95,30,65\n")
    sale = "LIS1,P-1,package,250.00,2,1,2,0"
    expect try_start([sale]) == CommandResult { stdout: first_report }

    expect_harmless_refusal(export_command(9, [], Given { books: "bookz" }), no_books_in("bookz"))
    expect_harmless_refusal(
      export_command(9, [], Given { first_night: true }),
      "--first-night is only for these books' first night, 2027-01-08",
    )

    expect_harmless_refusal(
      export_command(9, [], Given { rates: "prices", prices: "rates" }),
      "prices: there's no column named room_vat",
    )

    expect_harmless_refusal(
      export_command(9, [], Given { prices: "rates" }),
      "rates: there's no column named room",
    )

    expect try_export(9, []) == CommandResult { stdout: second_report }
    again = try_start([sale])
    expect again.exit_code == 0 and again.stdout == first_report

    write_file("books/2027-01-09/LIS1-copy.REV", "a stray copy\n")
    expect_harmless_refusal(reconcile_command(9), strays_on(9, "LIS1-copy.REV"))
  })
}
