// A journal that's lost or damaged, in whole or in part.
import server/scenarios { read_file, remove_file, write_file }
import ../samples { january, rates_csv }
import ./helpers {
  Given, cancel_stay, charge, damage, deliver, expect_harmless_refusal, export_command,
  export_night, journal_page, refused, start_books, start_quiet_books, stay, try_export, with_tool,
}

test "a night that's lost from the journal is noticed" with scenarios {
  with_tool(() => {
    start_quiet_books(last_day: 10)
    lost = january(each(8..=10))
    remove_file("books/journal/{lost}")
    expect try_export(11, []) == refused("the journal has lost {lost}, so restore it from a backup")
  })
}

test "a delivered night isn't exported anew after an older journal is restored" with scenarios {
  with_tool(() => {
    start_books([])
    export_night(9, [charge])
    deliver(9)
    remove_file("books/journal/2027-01-09")
    write_file("rates", rates_csv.replace("13", "23"))
    expect try_export(9, [charge])
      == refused("the journal has lost 2027-01-09, so restore it from a backup")
  })
}

test "nothing goes out once any nights are lost from the journal, whichever were delivered"
    with scenarios {
  with_tool(() => {
    start_quiet_books(last_day: 10)
    var delivered = List<Int>(), lost = List<Int>()
    for day in 8..=10 {
      if each(false, true) { delivered.push(day) }
      if each(false, true) { lost.push(day) }
    }

    for day in delivered { deliver(day) }
    for day in lost { remove_file("books/journal/{january(day)}") }
    only_starts_later = (lost == [8] or lost == [8, 9]) and lost.all(day => delivered.has(day))
    for day in 8..=11 {
      result = try_export(day, [])
      if lost.is_empty() {
        expect result.exit_code == 0
      } else if only_starts_later and lost.has(day) {
        expect result == refused("nights go out one after another, and the latest is 2027-01-10")
      } else {
        expect lost.any(
          gone => result
            == refused("the journal has lost {january(gone)}, so restore it from a backup")
        )
      }
    }
  })
}

test "--first-night doesn't get past a lost journal, or any lost part of one" with scenarios {
  with_tool(() => {
    start_quiet_books(last_day: 9)
    if each(false, true) {
      for day in 8..=9 { deliver(day) }
    } else {
      remove_file("books/latest")
    }

    (first_lost, last_lost) = each((8, 8), (9, 9), (8, 9))
    for day in first_lost..=last_lost { remove_file("books/journal/{january(day)}") }
    named = if read_file("books/latest") is none { first_lost } else { last_lost }
    for day in 7..=10 {
      expect_harmless_refusal(
        export_command(day, [], Given { first_night: true }),
        "the journal has lost {january(named)}, so restore it from a backup",
      )
    }
  })
}

test "a damaged journal is never used to reverse a sale" (position: u16, bit: u8) with scenarios {
  with_tool(() => {
    start_books([stay])
    damage("books/journal/2027-01-08", position, 1 << (bit % 8))
    expect try_export(9, [cancel_stay])
      == refused("the journal for 2027-01-08 is damaged, so restore it from a backup")
  })
}

test "another night's page is never taken for this one's" with scenarios {
  with_tool(() => {
    start_books([stay])
    export_night(9, [])
    write_file("books/journal/2027-01-09", journal_page(8))
    expect try_export(10, [])
      == refused("the journal for 2027-01-09 is damaged, so restore it from a backup")
  })
}

test "--first-night doesn't get past any damaged page" with scenarios {
  with_tool(() => {
    start_quiet_books(last_day: 9)
    damaged = january(each(8, 9))
    damage("books/journal/{damaged}", 5, 1)
    for day in 7..=10 {
      expect_harmless_refusal(
        export_command(day, [], Given { first_night: true }),
        "the journal for {damaged} is damaged, so restore it from a backup",
      )
    }
  })
}

test "a night that's in the journal twice is named, and isn't taken for a lost one" with scenarios {
  with_tool(() => {
    start_books([stay])
    write_file("books/journal/2027-01-08.unfinished", journal_page(8))
    expect try_export(9, [])
      == refused("the journal has 2027-01-08 twice, as finished and as unfinished")
    remove_file("books/journal/2027-01-08.unfinished")
    export_night(9, [])
  })
}

test "the latest night's date may be missing, but not damaged, and never goes back" with scenarios {
  with_tool(() => {
    start_quiet_books(last_day: 9)
    write_file("books/latest", each("", "2027-01"))
    expect try_export(10, [])
      == refused("the file named latest has to hold the date of the latest night exported")
    remove_file("books/latest")
    expect try_export(8, []).exit_code == 0 and read_file("books/latest") == "2027-01-09"
  })
}
