// The command `reconcile`, and the edited, missing or stray files that it notices.
import server/scenarios { CommandResult, read_file, remove_file, run_command, write_file }
import ../samples { prices_csv, rates_csv }
import ./helpers {
  cancel_stay, charge, damage, deliver, expect_harmless_refusal, export_night, reconcile_command,
  refused, start_books, start_quiet_books, stay, strays_on, try_export, try_start, with_tool,
}

test "reconcile prints the export's report again, until a file is changed" with scenarios {
  with_tool(() => {
    exported = try_start([charge, stay])
    export_night(9, [cancel_stay])
    expect run_command(reconcile_command(8)) == exported
    expect run_command(reconcile_command(10)) == refused("2027-01-10 hasn't been exported")

    path = "books/2027-01-08/LIS1.rev"
    write_file(path, (read_file(path) else panic("it was exported")).replace("226A", "226J"))
    expect run_command(reconcile_command(8))
      == refused("LIS1: the old reader rejects line 5: the trailer doesn't match the details")
  })
}

test "a file with any byte changed doesn't reconcile" (position: u16, flip: u8) with scenarios {
  with_tool(() => {
    start_books([charge, stay])
    damage("books/2027-01-08/LIS1.rev", position, flip)
    expect run_command(reconcile_command(8)).exit_code == if flip == 0 { 0 } else { 1 }
  })
}

test "reconcile names the first file that's missing from a delivered night" with scenarios {
  with_tool(() => {
    start_books([])
    deliver(8)
    expect run_command(reconcile_command(8)) == CommandResult {
      exit_code: 2,
      stderr: "revenue: books/2027-01-08/FNC1.rev: no such file or folder\n",
    }
  })
}

test "a stray revenue file stops reconcile until it's moved, and export leaves it alone"
    with scenarios {
  with_tool(() => {
    exported = try_start([stay])
    stray = each(
      "LIS1 - Copy.rev",
      "OPO1.rev",
      "lis1.rev",
      "LIS1.REV",
      "LIS1.rev.rEv",
      "._LIS1.rev",
      ".rev",
      "cópia.Rev",
    )

    write_file("books/2027-01-08/{stray}", "")
    expect try_export(8, [stay]).stdout == exported.stdout
    export_night(9, [])
    expect run_command(reconcile_command(9)).exit_code == 0
    expect_harmless_refusal(reconcile_command(8), strays_on(8, stray))
    remove_file("books/2027-01-08/{stray}")
    expect run_command(reconcile_command(8)) == exported
  })
}

test "every stray is named, even a folder or a file that has taken an exported one's place"
    with scenarios {
  with_tool(() => {
    start_books([stay])
    remove_file("books/2027-01-08/LIS1.rev")
    for name in ["old.rev/notes", "report.txt", "LIS1.REV", "FNC1 (1).rev"] {
      write_file("books/2027-01-08/{name}", "")
    }

    expect_harmless_refusal(reconcile_command(8), strays_on(8, "FNC1 (1).rev, LIS1.REV, old.rev"))
  })
}

test "a hotel's file is a stray in a night that didn't have that hotel" with scenarios {
  with_tool(() => {
    write_file("rates", rates_csv + "\nOPO1,2027-01-09,6,13,23")
    write_file("prices", prices_csv + "\nOPO1,2027-01-09,,,")
    start_quiet_books(last_day: 9)
    write_file("books/2027-01-08/OPO1.rev", "")
    expect run_command(reconcile_command(8)) == refused(strays_on(8, "OPO1.rev"))
    expect run_command(reconcile_command(9)).exit_code == 0
  })
}

test "reconcile ignores other names" with scenarios {
  with_tool(() => {
    exported = try_start([stay])
    for name in ["report.txt", "LIS1.rev.bak", "LIS1.prev", "rev", "sent/LIS1.rev"] {
      write_file("books/2027-01-08/{name}", "")
    }

    expect run_command(reconcile_command(8)) == exported
  })
}
