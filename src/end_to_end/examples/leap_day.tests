// The owner's example of books that run over a leap day, on which a rate rises and a hotel opens.
import time { Date }
import server/scenarios { CommandResult, read_file, run_command, write_file }
import /src/samples { postings_on, prices_header, rates_header }
import ../helpers { Given, expect_harmless_refusal, with_tool }

const rates = """
  LIS1,2028-01-01,6.00,13.00,23.00
  LIS1,2028-02-29,7.00,13.00,23.00
  FNC1,2028-02-29,4.00,12.00,22.00
  """

const prices = """
  LIS1,2028-01-01,95.00,30.00,65.00
  FNC1,2028-02-29,80.00,20.00,
  """

const sales: [Str] = [
  "LIS1,F-1,room,106.00,,,,", "LIS1,F-2,meal,-0.01,,,,", "LIS1,F-3,spa,0.00,,,,",
  "LIS1,F-4,room,99999.99,,,,", "LIS1,F-5,spa,615000.00,,,,", "LIS1,P-1,package,100.00,3,,,",
]

const leap_day_rows: [Str] = [
  "LIS1,F-1,cancel,,,,,", "LIS1,F-3,cancel,,,,,", "LIS1,F-5,cancel,,,,,", "FNC1,F-1,room,0.13,,,,",
]

const canceled_stays: [Str] = [
  "LIS1,P-1,change,173.67,0,,,", "LIS1,P-1,cancel,,,,,", "FNC1,P-1,package,200.00,2,,2,",
  "FNC1,P-1,cancel,,,,,",
]

// Saves the postings, and returns the command that exports them.
fn export_on(night: Str, rows: [Str]) -> Text {
  date = Date.parse(night) else panic("it's a date")
  write_file("postings", postings_on(date, rows))
  Given { first_night: night == "2028-02-28" }.command(date)
}

test "sales are exported and reversed across a leap day, and each mistake on the way is refused"
    with scenarios {
  with_tool(() => {
    write_file("rates", rates_header + rates)
    write_file("prices", prices_header + prices)
    expect run_command(export_on("2028-02-28", sales)) == CommandResult { stdout: february_28 }
    expect_harmless_refusal(
      export_on("2028-03-01", []),
      "nights go out one after another, and the latest is 2028-02-28",
    )

    expect run_command(export_on("2028-02-29", leap_day_rows))
      == CommandResult { stdout: february_29 }
    expect_harmless_refusal(
      export_on("2028-02-29", leap_day_rows + ["LIS1,F-6,meal,22.60,,,,"]),
      "2028-02-29 was already exported, with other postings",
    )

    expect_harmless_refusal(
      export_on("2028-03-01", ["LIS1,F-6,room,12.000,,,,"]),
      "postings: amount: must be a number with at most 2 decimal places, on line 2",
    )

    expect run_command(export_on("2028-03-01", canceled_stays)) == CommandResult { stdout: march_1 }

    path = "books/2028-02-28/LIS1.rev"
    file = first_lines.map(line => line.pad_end(43) + "\r\n").join("")
    expect read_file(path) == file
    write_file(path, file.replace("F-2", "F-9"))
    expect_harmless_refusal(
      "reconcile 2028-02-28 --books books",
      "LIS1: line 3 isn't as it was exported",
    )

    write_file("books/fingerprints", "overwritten\n")
    expect_harmless_refusal(
      export_on("2028-03-02", []),
      "the file named fingerprints is damaged, so restore it from a backup or move it away",
    )
  })
}

const first_lines: [Str] = [
  `HLIS1  20280228`,
  `D20280228F-1         ROOM0600001060{000060{`,
  `D20280228F-2         MEAL1300000000J000000}`,
  `D20280228F-3         SPA 2300000000{000000{`,
  `D20280228F-4         ROOM0600999999I056603H`,
  `D20280228F-5         SPA 2300999999I186991I`,
  `D20280228F-5         SPA 2300999999I186991H`,
  `D20280228F-5         SPA 2300999999I186991I`,
  `D20280228F-5         SPA 2300999999I186991H`,
  `D20280228F-5         SPA 2300999999I186991I`,
  `D20280228F-5         SPA 2300999999I186991H`,
  `D20280228F-5         SPA 2300150000F028048I`,
  `D20280228P-1         ROOM0600000333D000018I`,
  `T000012000007151393B000001206682G`,
]

const february_28 = """
  LIS1 2028-02-28: the old reader accepts 12 records.
               gross        VAT  old gross   old VAT
    room   100139.33    5668.27  100205.99   5672.04
    meal       -0.01       0.00      -0.01      0.00
    spa    615000.00  115000.00   15000.00  15000.00
    total  715139.32  120668.27  115205.98  20672.04
    Postings with the old writer's bytes: 4
    Differences: 2, adding up to gross 599933.34, VAT 99996.23
      F-5: gross 600000.00, VAT 100000.00
        615000.00 is too large for one field. The old writer keeps only 15000.00.
        VAT of 115000.00 is too large for one field. The old writer keeps only 15000.00.
      P-1: gross -66.66, VAT -3.77
        A package of 100.00 has room 33.34 tonight, and 66.66 on later nights. The old writer books it all tonight as a room.

  """

const february_29 = """
  FNC1 2028-02-29: the old reader accepts 1 record.
           gross   VAT  old gross  old VAT
    room    0.13  0.01       0.13     0.01
    meal    0.00  0.00       0.00     0.00
    spa     0.00  0.00       0.00     0.00
    total   0.13  0.01       0.13     0.01
    Postings with the old writer's bytes: 1
    Differences: none

  LIS1 2028-02-29: the old reader accepts 10 records.
                gross         VAT  old gross    old VAT
    room       -72.67       -3.82    -106.00      -6.93
    meal         0.00        0.00       0.00       0.00
    spa    -615000.00  -115000.00  -15000.00  -15000.00
    total  -615072.67  -115003.82  -15106.00  -15006.93
    Postings with the old writer's bytes: 1
    Differences: 3, adding up to gross -599966.67, VAT -99996.89
      F-1: gross 0.00, VAT 0.93
        The room VAT is reversed at 6.00%, as first exported. Tonight's rate is 7.00%, and the old writer uses only tonight's rates.
      F-5: gross -600000.00, VAT -100000.00
        615000.00 is too large for one field. The old writer keeps only 15000.00.
        VAT of 115000.00 is too large for one field. The old writer keeps only 15000.00.
      P-1: gross 33.33, VAT 2.18
        A package of 100.00 has room 33.33 tonight, and 33.33 on later nights. The old writer booked it all on 2028-02-28.

  """

const march_1 = """
  FNC1 2028-03-01: the old reader accepts 4 records.
           gross   VAT  old gross  old VAT
    room    0.00  0.00       0.00     0.00
    meal    0.00  0.00       0.00     0.00
    spa     0.00  0.00       0.00     0.00
    total   0.00  0.00       0.00     0.00
    Postings with the old writer's bytes: 0
    Differences: 2, adding up to gross 0.00, VAT 0.00
      P-1: gross -100.00, VAT -2.47
        A package of 200.00 has room 80.00, meal 20.00 tonight, and 100.00 on later nights. The old writer books it all tonight as a room.
      P-1: gross 100.00, VAT 2.47
        A canceled package of 200.00 reverses what was exported: room -80.00, meal -20.00. The old writer reverses the whole price as a room.

  LIS1 2028-03-01: the old reader accepts 4 records.
            gross    VAT  old gross  old VAT
    room   -66.67  -4.07    -100.00    -6.54
    meal     0.00   0.00       0.00     0.00
    spa      0.00   0.00       0.00     0.00
    total  -66.67  -4.07    -100.00    -6.54
    Postings with the old writer's bytes: 0
    Differences: 2, adding up to gross 33.33, VAT 2.47
      P-1: gross 107.00, VAT 7.00
        The price is changed from 100.00 to 173.67, with room 107.00 tonight, and 0.00 on later nights. The old writer hears of no changes.
      P-1: gross -73.67, VAT -4.53
        A canceled package of 100.00 reverses what was exported: room -173.67. The old writer reverses the whole price as a room.
        The room VAT is reversed at 6.00%, as first exported. Tonight's rate is 7.00%, and the old writer uses only tonight's rates.
        Its price was changed to 173.67 on 2028-03-01.

  """
