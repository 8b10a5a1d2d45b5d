// Everyday exports, by the real main on a simulated machine. The other tests of the whole command
// are in end_to_end/, with a file for each subject.
import server/scenarios { CommandResult, read_file, remove_file, run_command, write_file }
import ./samples { prices_header, rates_csv, rates_header }
import ./end_to_end/helpers {
  Given, cancel_stay, charge, details, export_command, export_night, refused, start_books, stay,
  try_export, try_start, with_tool,
}

test "an export writes a file for each hotel, and prints the reconciliation" with scenarios {
  with_tool(() => {
    result = try_start([charge])
    expect result.exit_code == 0
      and result.stdout.contains("LIS1 2027-01-08: the old reader accepts 1 record.")
    expect details(8) == [`D20270108F-1         MEAL1300000226A000026{`]
    expect read_file("books/2027-01-08/FNC1.rev")
      == "HFNC1  20270108                            \r\nT000000000000000000\{000000000000\{          \r\n"
  })
}

test "a cancellation reverses what went out, even if the old rates and prices are gone"
    with scenarios {
  with_tool(() => {
    start_books([stay])
    write_file("rates", rates_header + "LIS1,2020-01-01,25,25,25")
    write_file("prices", prices_header + "LIS1,2020-01-01,,,")
    export_night(9, [])
    export_night(10, [cancel_stay])
    expect details(8) + details(9) == [
      `D20270108P-1         ROOM0600000750{000042E`,
      `D20270108P-1         SPA 2300000375{000070A`,
      `D20270109P-1         ROOM2500000750{000150{`,
      `D20270109P-1         SPA 2500000375{000075{`,
    ]
    expect details(10) == [
      `D20270108P-1         ROOM0600000750}000042N`,
      `D20270108P-1         SPA 2300000375}000070J`,
      `D20270109P-1         ROOM2500000750}000150}`,
      `D20270109P-1         SPA 2500000375}000075}`,
    ]
  })
}

test "a night that's exported again gets its first bytes, and can't get other postings"
    with scenarios {
  with_tool(() => {
    first = try_start([charge, stay])
    first_details = details(8)
    export_night(9, [cancel_stay])
    remove_file("books/2027-01-08/LIS1.rev")
    write_file("rates", rates_csv.replace("13", "23"))
    expect try_export(8, [charge])
      == refused("2027-01-08 was already exported, with other postings")
    expect try_export(8, [charge, stay]) == CommandResult {
      ..first,
      stderr: "revenue: 2027-01-08 was exported before, and is written again unchanged\n",
    }

    expect details(8) == first_details
  })
}

test "a night is exported again even if the rates can no longer be read" with scenarios {
  with_tool(() => {
    first = try_start([charge])
    write_file("rates", "")
    expect try_export(8, [charge]).stdout == first.stdout
  })
}

test "whatever has become of the rates and prices, a night is exported again as it first was" (
  rates: List<u8>?,
  prices: List<u8>?,
) with scenarios {
  with_tool(() => {
    first = try_start([charge, stay])
    first_details = details(8)
    remove_file("books/2027-01-08/LIS1.rev")
    for (name, now) in [("rates", rates), ("prices", prices)] {
      if now is some(contents) { write_file(name, contents) } else { remove_file(name) }
    }

    again = run_command(export_command(8, [charge, stay], Given { first_night: each(false, true) }))
    expect again.exit_code == 0 and again.stdout == first.stdout and details(8) == first_details
  })
}

test "no night can be skipped or added before the first" with scenarios {
  with_tool(() => {
    start_books([stay])
    expect try_export(each(7, 10), [])
      == refused("nights go out one after another, and the latest is 2027-01-08")
  })
}
