// Two commands that run on the same books at the same time.
import server/scenarios { check_concurrent }
import ./helpers {
  Given, cancel_stay, charge, export_command, first_command, reconcile_command, start_books, stay,
  with_tool,
}

type Rival = same_night | same_night_other_postings | next_night | reconcile

test "two commands at once act as if one ran after the other" (rival: Rival, goes_first: Bool)
    with scenarios {
  with_tool(() => {
    start_books([stay])
    ours = export_command(9, [cancel_stay])
    theirs = match rival {
      :same_night => ours
      :same_night_other_postings => export_command(9, [charge], Given { postings: "other" })
      :next_night => export_command(10, [cancel_stay], Given { postings: "other" })
      :reconcile => reconcile_command(9)
    }

    if goes_first { check_concurrent(theirs, ours) } else { check_concurrent(ours, theirs) }
  })
}

test "two commands at once start the books only once" with scenarios {
  set_time_limit(120s)
  with_tool(() => {
    ours = first_command([stay])
    given = Given { first_night: each(false, true), postings: "other" }
    theirs = export_command(each(8, 9), [stay], given)
    if each(false, true) { check_concurrent(theirs, ours) } else { check_concurrent(ours, theirs) }
  })
}
