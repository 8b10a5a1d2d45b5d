// Exports that are killed, lose power or meet a failing disk, and the unfinished nights they leave.
import server/scenarios { check_all_or_nothing, remove_file, run_command, write_file }
import ../samples { january, rates_csv }
import ./helpers {
  Given, cancel_stay, charge, deliver, details, expect_harmless_refusal, export_all, export_command,
  export_night, first_command, journal_page, make_folders, put_page, reconcile_command, refused,
  start_books, start_quiet_books, stay, stops_fitting, try_export, try_start, unfinish, with_tool,
}

test "a night whose files weren't all written holds up the next, and keeps its first rates"
    with scenarios {
  with_tool(() => {
    start_books([charge])
    first_details = details(8)
    unfinish(8)
    remove_file("books/2027-01-08/LIS1.rev")
    write_file("rates", rates_csv.replace("13", "23"))

    expect try_export(9, []) == refused("the export of 2027-01-08 didn't finish, so run it again")
    expect try_export(8, [charge]).exit_code == 0
    expect details(8) == first_details
    export_night(9, [])
  })
}

test "an unfinished first night has started the books, and is finished with or without the option"
    with scenarios {
  with_tool(() => {
    first = try_start([stay])
    unfinish(8)
    deliver(8)
    remove_file("books/latest")
    expect_harmless_refusal(
      export_command(9, [], Given { first_night: true }),
      "--first-night is only for these books' first night, 2027-01-08",
    )

    again = export_command(8, [stay], Given { first_night: each(false, true) })
    expect run_command(again).exit_code == 0
    expect run_command(reconcile_command(8)) == first
  })
}

test "an unfinished night can be finished when an earlier one is unfinished too" with scenarios {
  with_tool(() => {
    start_quiet_books(last_day: 9)
    for day in 8..=9 { unfinish(day) }
    expect try_export(9, []).stderr
      == "revenue: 2027-01-09 was exported before, and is written again unchanged\n"
  })
}

test "whichever nights are unfinished, they're finished in any order before the next"
    with scenarios {
  with_tool(() => {
    start_quiet_books(last_day: 10)
    var waiting = List<Int>()
    for day in 8..=10 {
      if each(false, true) { waiting.push(day) }
    }

    for day in waiting { unfinish(day) }
    while waiting.first() is some(earliest) {
      expect try_export(11, [])
        == refused("the export of {january(earliest)} didn't finish, so run it again")
      day = waiting.remove(each(0..waiting.size))
      expect run_command(reconcile_command(day)) == refused("{january(day)} hasn't been exported")
      expect try_export(day, []).exit_code == 0
      expect run_command(reconcile_command(day)).exit_code == 0
    }

    export_night(11, [])
  })
}

test "whatever fails, a night is exported whole or can be run again" with scenarios {
  with_tool(() => {
    start_books([stay])
    check_all_or_nothing(export_command(9, [charge, cancel_stay]), reads: [
      reconcile_command(8),
      reconcile_command(9),
    ])
  })
}

test "whatever fails, a credit is exported once or can be run again" with scenarios {
  with_tool(() => {
    start_books([stay])
    check_all_or_nothing(export_command(9, ["LIS1,P-1,change,100,0,,,"]), reads: [
      reconcile_command(8),
      reconcile_command(9),
    ])
  })
}

test "whatever fails, the first night is exported whole or can be run again" with scenarios {
  with_tool(() => {
    // To `reconcile`, an empty folder isn't the same as none. The next test begins with none.
    make_folders("books")
    check_all_or_nothing(first_command([charge, stay]), reads: [reconcile_command(8)])
  })
}

test "whatever fails as new books are made, the same command finishes them" with scenarios {
  with_tool(() => {
    command = first_command([charge, stay])
    undisturbed = run_command(Given { first_night: true, books: "elsewhere" }.command(january(8)))
    _ = simulate(() => run_command(command))
    again = run_command(command)
    expect again.exit_code == 0 and again.stdout == undisturbed.stdout
    expect run_command(reconcile_command(8)) == undisturbed
    export_night(9, [])
    expect details(9).size == 2
  })
}

test "whatever fails as a lost night is exported anew, its new page is the one that fits"
    with scenarios {
  with_tool(() => {
    export_all("books", [[stay], []])
    lost = journal_page(9)
    for name in ["journal/2027-01-09", "latest"] { remove_file("books/{name}") }
    deliver(9)

    command = export_command(9, [charge])
    _ = simulate(() => run_command(command))
    expect run_command(command).exit_code == 0
    own = journal_page(9)
    put_page(9, lost)
    expect_harmless_refusal(export_command(10, []), stops_fitting(9))
    put_page(9, own)
    export_night(10, [])
  })
}

test "whatever an interrupted repeat leaves behind, the night still reconciles" with scenarios {
  with_tool(() => {
    command = first_command([stay])
    exported = run_command(command)
    _ = simulate(() => run_command(command))
    expect run_command(reconcile_command(8)) == exported
  })
}
