// Journal pages from other books, and the fingerprints that tell them apart.
import server/scenarios { read_file, read_file_bytes, remove_file, run_command, write_file }
import ../samples { january, prices_csv, rates_csv }
import ./helpers {
  Given, cancel_stay, charge, damage, details, expect_harmless_refusal, export_all, export_command,
  export_night, journal_page, put_page, reconcile_command, start_books, start_quiet_books, stay,
  stops_fitting, try_export, with_tool,
}

fn trial_page(day: Int) -> List<u8> {
  read_file_bytes("trial/journal/{january(day)}") else panic("it was exported")
}

test "a page from trial books revives no canceled stay, even if it's the latest" with scenarios {
  with_tool(() => {
    export_all("books", [[stay], [cancel_stay]])
    export_all("trial", [[stay], []])
    next = each(10, 11)
    for day in 10..next { export_night(day, []) }
    own = journal_page(9)
    put_page(9, trial_page(9))
    expect_harmless_refusal(export_command(next, []), stops_fitting(9))
    put_page(9, own)
    export_night(next, [])
    expect details(next).is_empty()
  })
}

test "a page from books that began on another night is named, and no night is called lost"
    with scenarios {
  with_tool(() => {
    start_quiet_books(last_day: 9)
    trial = export_command(9, [], Given { first_night: true, books: "trial" })
    expect run_command(trial).exit_code == 0
    put_page(9, trial_page(9))
    expect_harmless_refusal(export_command(10, []), stops_fitting(9))
  })
}

test "a page for a night that only trial books exported is refused until it's removed"
    with scenarios {
  with_tool(() => {
    export_all("books", [[stay]])
    export_all("trial", [[stay], [cancel_stay]])
    if each(false, true) { remove_file("books/fingerprints") }
    put_page(9, trial_page(9))
    expect try_export(8, [stay]).exit_code == 0
    expect_harmless_refusal(export_command(each(9, 10), []), stops_fitting(9))
    remove_file("books/journal/2027-01-09")
    export_night(9, [])
    expect details(9).size == 2
  })
}

type NightIndex = Int where 0 <= it < 3

// How trial books differ from the real ones.
type Trial = same_inputs | extra_charge(NightIndex) | other_rates | other_prices

test "whichever pages are swapped, a night goes out as it would have, or not at all" (
  trial: Trial,
  is_swapped: [Bool; 3],
  keeps_latest: Bool,
) with scenarios {
  set_time_limit(120s)
  with_tool(() => {
    real: List<List<Str>> = [[stay], [], []]
    export_all("books", real)
    export_all("untouched", real + [[cancel_stay]])

    var tried = copy real
    match trial {
      :same_inputs => {}
      :extra_charge(night) => tried[night].push(charge)
      :other_rates => write_file("rates", rates_csv.replace(",6,", ",9,"))
      :other_prices => write_file("prices", prices_csv.replace(",100,", ",101,"))
    }

    export_all("trial", tried)
    own = [8, 9, 10].map(journal_page)
    for day in 8..=10 {
      if is_swapped[day - 8] { put_page(day, trial_page(day)) }
    }

    if not keeps_latest { remove_file("books/latest") }
    wrong = [8, 9, 10].filter(day => journal_page(day) != own[day - 8])

    // The other nights still repeat, and that doesn't make a wrong page pass.
    for day in 8..=10 {
      command = export_command(day, real[day - 8], Given { first_night: day == 8 })
      if wrong.has(day) {
        expect_harmless_refusal(command, stops_fitting(day))
        expect_harmless_refusal(reconcile_command(day), stops_fitting(day))
      } else {
        expect run_command(command).exit_code == 0
      }
    }

    for day in wrong {
      expect_harmless_refusal(export_command(11, [cancel_stay]), stops_fitting(day))
      put_page(day, own[day - 8])
    }

    export_night(11, [cancel_stay])
    for day in 8..=11 {
      name = "{january(day)}/LIS1.rev"
      expect read_file("books/{name}") == read_file("untouched/{name}")
    }
  })
}

test "damaged fingerprints aren't blamed on a page, and can be restored or moved away" (
  position: u16,
  bit: u8,
  has_backup: Bool,
) with scenarios {
  with_tool(() => {
    start_books([])
    older = read_file_bytes("books/fingerprints") else panic("they were saved")
    export_night(9, [])
    damage("books/fingerprints", position, 1 << (bit % 8))
    expect_harmless_refusal(
      export_command(10, []),
      "the file named fingerprints is damaged, so restore it from a backup or move it away",
    )

    if has_backup {
      write_file("books/fingerprints", older)
    } else {
      remove_file("books/fingerprints")
    }

    export_night(10, [])
  })
}
