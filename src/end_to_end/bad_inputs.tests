// Mistakes in the postings, the rates and the prices.
import server/scenarios { read_file, remove_file, run_command, write_file }
import ../samples {
  january, postings_with_notes, prices_csv, prices_header, rates_csv, rates_header,
}
import ./helpers {
  Given, cancel_stay, charge, details, expect_harmless_refusal, export_command, first_command,
  refused, start_books, start_quiet_books, stay, try_export, try_start, with_tool,
}

test "one bad posting stops the whole night, which can then be corrected" with scenarios {
  with_tool(() => {
    expect try_start([charge, "LIS1,F-2,room,,,,,"])
      == refused("postings: the amount is missing, on line 3")
    expect try_start([charge, cancel_stay]) == refused("LIS1 P-1: there's no such sale to cancel")
    expect read_file("books/2027-01-08/FNC1.rev") is none
    start_books([charge])
  })
}

test "ditto marks swallow no posting, whether the night is new or repeated" with scenarios {
  with_tool(() => {
    command = Given { first_night: true }.command(january(8))
    rooms = ["LIS1,F-1,room,120.00,,,,", "LIS1,F-2,room,120.00,,,,", "LIS1,F-3,room,120.00,,,,"]
    for _ in 0..2 {
      write_file("postings", postings_with_notes(8, rooms, ["tour group", `"`, `"`]))
      expect_harmless_refusal(
        command,
        "postings: a cell has a line break, perhaps from a stray quote, on line 3",
      )

      write_file("postings", postings_with_notes(8, rooms, [`"tour group, late"`, `""""`, `""""`]))
      expect run_command(command).exit_code == 0 and details(8).size == 3
    }
  })
}

test "a night isn't used up by a table that has no rates for it" with scenarios {
  with_tool(() => {
    write_file("rates", rates_header)
    expect try_start([]) == refused("rates: there's no row for FNC1, LIS1")
    write_file("prices", prices_header)
    expect try_start([]) == refused("no hotel has VAT rates for 2027-01-08")
  })
}

test "rates and prices that are mixed up change nothing, and can be corrected" with scenarios {
  with_tool(() => {
    is_first_night = each(true, false)
    if not is_first_night { start_books([stay]) }
    write_file("old", rates_csv.replace("_vat", ""))
    (rates, prices, message) = each(
      ("prices", "rates", "prices: there's no column named room_vat"),
      ("prices", "prices", "prices: there's no column named room_vat"),
      ("rates", "rates", "rates: there's no column named room"),
      ("old", "prices", "old: there's no column named room_vat"),
    )

    day = if is_first_night { 8 } else { 9 }
    right = Given { first_night: is_first_night }
    mixed_up = Given { ..right, rates, prices }
    expect_harmless_refusal(export_command(day, [charge], mixed_up), message)
    expect run_command(export_command(day, [charge], right)).exit_code == 0
  })
}

test "rates that were saved as fractions change nothing, and can be corrected" with scenarios {
  with_tool(() => {
    is_first_night = each(true, false)
    if not is_first_night { start_books([stay]) }
    command = if is_first_night { first_command([charge]) } else { export_command(9, [charge]) }
    write_file("rates", rates_csv.replace("6,13,23", "0.06,0.13,0.23"))
    expect_harmless_refusal(
      command,
      "rates: room_vat: must be 0 or at least 1, as in 6 for 6%, on line 2",
    )

    write_file("rates", rates_csv)
    expect run_command(command).exit_code == 0
  })
}

test "a mistyped hotel in the rates or prices changes nothing, and can be corrected"
    with scenarios {
  with_tool(() => {
    is_first_night = each(true, false)
    if not is_first_night { start_books([stay]) }
    command = if is_first_night { first_command([charge]) } else { export_command(9, [charge]) }
    (name, text, other) = each(("rates", rates_csv, "prices"), ("prices", prices_csv, "rates"))
    row = "{january(each(2, 9, 31))},7,13,23"
    write_file(name, "{text}\nLISI,{row}")
    expect_harmless_refusal(command, "{other}: there's no row for LISI")
    write_file(name, "{text}\nLIS1,{row}")
    expect run_command(command).exit_code == 0
  })
}

test "every hotel that either file lacks is named, after any mistake within one" with scenarios {
  with_tool(() => {
    command = first_command([])
    write_file("rates", rates_csv + "\nOPO1,2027-01-01,6,13,23\nLISI,2027-01-09,7,13,23")
    write_file("prices", prices_csv + "\nFNCI,2027-01-09,1.000,,")
    expect_harmless_refusal(
      command,
      "prices: room: must be a number with at most 2 decimal places, on line 4",
    )

    write_file("prices", prices_csv + "\nFNCI,2027-01-09,1000,,\nFNCI,2027-01-10,90,,")
    expect_harmless_refusal(
      command,
      "rates: there's no row for FNCI; prices: there's no row for LISI, OPO1",
    )
  })
}

test "a hotel that sells no packages needs only a row of empty prices, of any date" with scenarios {
  with_tool(() => {
    write_file("rates", rates_csv + "\nOPO1,2027-01-01,6,13,23")
    write_file("prices", prices_csv + "\nOPO1,{january(each(1, 31))},,,")
    start_books(["OPO1,F-1,room,106,,,,"])
  })
}

test "bad rates are named after a lost page, but before a night that's out of turn" with scenarios {
  with_tool(() => {
    start_quiet_books(last_day: 9)
    write_file("rates", "")
    expect try_export(11, []) == refused("rates: there's no column named hotel")
    remove_file("books/journal/2027-01-09")
    expect try_export(11, [])
      == refused("the journal has lost 2027-01-09, so restore it from a backup")
  })
}
