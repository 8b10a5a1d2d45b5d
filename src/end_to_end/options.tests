// Wrong options, and when --first-night may start new books.
import server/scenarios { CommandResult, read_file, remove_file, run_command, write_file }
import ../samples { postings_csv }
import ./helpers {
  Given, charge, deliver, details, disk_contents, expect_harmless_refusal, export_command,
  export_night, first_command, make_folders, no_books_in, reconcile_command, start_books,
  start_quiet_books, stay, try_export, try_start, with_tool,
}

test "a wrong option or a missing file exits with 2" with scenarios {
  with_tool(() => {
    expect run_command("export 2027-01-08").exit_code == 2
    expect run_command(first_command([]) + each("=yes", " 2027-01-08")).exit_code == 2
    remove_file("prices")
    expect try_start([])
      == CommandResult { exit_code: 2, stderr: "revenue: prices: no such file or folder\n" }
  })
}

test "an option that takes a value can't be given twice, even with the same value" with scenarios {
  with_tool(() => {
    export = first_command([charge])
    write_file("other", postings_csv(8, ["FNC1,F-1,meal,22,,,,"]))
    (command, option, value) = each(
      (export, "--postings", "other"),
      (export, "--postings", "postings"),
      (export, "--books", "books"),
      (export, "--rates", "rates"),
      (export, "--prices", "prices"),
      (reconcile_command(8), "--books", "books"),
    )

    contents = disk_contents()
    result = run_command("{command} {option}{each(" ", "=")}{value}")
    expect result.exit_code == 2 and result.stdout == ""
    expect result.stderr.starts_with("revenue: {option} was given twice")
    expect disk_contents() == contents
    start_books([charge])
  })
}

test "--first-night takes no value, so it may be given twice" with scenarios {
  with_tool(() => {
    expect run_command(first_command([charge]) + " --first-night").exit_code == 0
  })
}

test "a mistyped folder is refused, and the corrected run has the stays in progress"
    with scenarios {
  with_tool(() => {
    start_books([stay])
    folder = each("bookz", "far/away/books", "books/2027-01-08")
    mistyped = export_command(9, [], Given { books: folder })
    expect_harmless_refusal(mistyped, no_books_in(folder))
    export_night(9, [])
    expect details(9).size == 2
  })
}

test "a folder with no night in its journal only becomes books on request" with scenarios {
  with_tool(() => {
    folder = each("books", "books/journal")
    make_folders(folder)
    if each(false, true) { write_file("{folder}/notes.txt", "") }
    expect_harmless_refusal(export_command(8, [stay]), no_books_in("books"))
    start_books([stay])
    export_night(9, [])
  })
}

test "started books take --first-night only for their first night, and never need it"
    with scenarios {
  with_tool(() => {
    start_quiet_books(last_day: 9)
    if each(false, true) { deliver(8) }
    for day in [7, 9, 10, 11] {
      expect_harmless_refusal(
        export_command(day, [], Given { first_night: true }),
        "--first-night is only for these books' first night, 2027-01-08",
      )
    }

    expect_harmless_refusal(
      first_command([charge]),
      "2027-01-08 was already exported, with other postings",
    )

    expect try_start([]).exit_code == 0 and read_file("books/latest") == "2027-01-09"
    for day in 8..=10 { expect try_export(day, []).exit_code == 0 }
  })
}
