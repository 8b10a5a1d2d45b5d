import ./rows { BadInput }
import ./samples { january }

const header = "night,hotel,reference,kind,amount,nights,rooms,meals,spa_visits\n"

// Reads one posting, of which `cells` is the kind and all that follows it.
fn action_of(cells: Str) -> Action {
  read_postings("{header}2027-01-08,LIS1,F-1,{cells}", january(8))[0].action
}

fn problem(cells: Str) -> Text {
  _ = action_of(cells) catch BadInput(bad) { return bad.message.trim_suffix(", on line 2") }
  "accepted"
}

test "each kind of posting is read" {
  expect action_of("room,106,,,,") == :sell(:single(:room, 106))
  expect action_of("meal,-22.61,,,,") == :sell(:single(:meal, -22.61))
  expect action_of("spa,0,,,,") == :sell(:single(:spa, 0))
  expect action_of("cancel,,,,,") == :cancel
  expect action_of("package,500,3,2,6,1")
    == :sell(:package(Package { price: 500, nights: 3, rooms: 2, meals: 6, spa_visits: 1 }))
  expect action_of("package,500,3,,,")
    == :sell(:package(Package { price: 500, nights: 3, rooms: 1, meals: 0, spa_visits: 0 }))
}

test "a night may have no postings" { expect read_postings(header, january(8)).is_empty() }

test "another night's postings are refused" {
  expect read_postings("{header}2027-01-09,LIS1,F-1,room,106,,,,", january(8)) fails BadInput {
    message: "the posting is for 2027-01-09, not 2027-01-08, on line 2",
  }
}

test "a posting that makes no sense is refused" {
  expect problem("room,,,,,") == "the amount is missing"
  expect problem("room,106,{each("2,,,", ",2,,", ",,2,", ",,,2")}")
    == "only a package has nights, rooms, meals or spa visits"
  expect problem("cancel,106,,,,") == "a cancellation undoes the whole sale, so it takes no amount"
  expect problem("package,-1,3,,,") == "a package's price can't be negative"
  expect problem("package,500,,,,") == "a package needs its number of nights"
  expect problem("package,500,0,,,").starts_with("nights: ")
  expect problem("package,500,3,0,,").starts_with("rooms: ")
  expect problem("room,1.005,,,,").starts_with("amount: ")
  expect problem("room,1000000000,,,,").starts_with("amount: ")
  expect problem("wine,10,,,,").starts_with("kind: ")
}

test "a reference that its field can't hold is refused" {
  reference = each("", "1234567890123", "F 1", "João")
  expect read_postings(
    "{header}2027-01-08,LIS1,{reference},room,106,,,,",
    january(8),
  ) fails BadInput(bad) and bad.message.starts_with("reference: ")
}

test "twelve thousand euros, as it's written in Portugal, isn't read as twelve" {
  expect problem("room,12.000,,,,") == "amount: must be a number with at most 2 decimal places"
}

test "each hotel may sell as much as a full file holds, and not a cent more" {
  rows = List.filled(99, "room,999999999.99") + [Text("room,999890001.00")]
  full = ["LIS1", "FNC1"].flat_map(hotel => rows.map(row => "2027-01-08,{hotel},F-1,{row},,,,\n"))
  expect read_postings(header + full.join(""), january(8)).size == 200
  expect read_postings(
    "{header}{full.join("")}2027-01-08,FNC1,F-1,spa,-0.01,,,,",
    january(8),
  ) fails BadInput {
    message: "FNC1's sales and refunds come to more than a file can hold, on line 202",
  }
}

test "a change has a package's defaults, or no nights left" {
  expect action_of("change,500,3,2,6,1")
    == :change(:nights_left(Package { price: 500, nights: 3, rooms: 2, meals: 6, spa_visits: 1 }))
  expect action_of("change,0,999,,,")
    == :change(:nights_left(Package { price: 0, nights: 999, rooms: 1, meals: 0, spa_visits: 0 }))
  expect action_of("change,500,0,{each("", "0")},{each("", "0")},{each("", "0")}")
    == :change(:no_nights_left(500))
}

test "a change's bad fields are refused as a package's are" {
  cells = each(",2,,,", "-1,2,,,", "1.005,2,,,", "5,2,0,,", "5,2,100000,,", "5,2,,-1,", "5,x,,,")
  expect problem("change,{cells}") == problem("package,{cells}")
  expect problem("change,{cells}") != "accepted"
}

test "only a change may have no nights, and then it has nothing else" {
  expect problem("package,5,{each(-1, 0, 1000)},,,") == "nights: must be 1 to 999"
  expect problem("change,5,{each(-1, 1000)},,,") == "nights: must be 0 to 999"
  expect problem("change,5,,,,") == "a change needs its number of nights left"
  expect problem("change,,0,,,") == "the amount is missing"
  expect problem("change,-0.01,0,,,") == "a package's price can't be negative"
  expect problem("change,5,0,{each("1,,", ",1,", ",,1")}")
    == "a change with no nights left has no rooms, meals or spa visits"
}

test "of a row's several mistakes, one in its counts is named before one in its amount" {
  kind = each("room", "cancel", "package", "change")
  expect problem("{kind},-1,1000,0,,").starts_with("nights: ")
  expect problem("{kind},-1,{each("", "2")},0,,") == "rooms: must be at least 1"
  expect problem(each("room,,2,,,", "cancel,5,2,,,"))
    == "only a package has nights, rooms, meals or spa visits"
  expect problem("change,,0,1,,")
    == "a change with no nights left has no rooms, meals or spa visits"
}

test "a row with no amount and no nights lacks a package's amount, but a change's nights" {
  expect problem("package,,,,,") == "the amount is missing"
  expect problem("change,,,,,") == "a change needs its number of nights left"
}

test "changes whose fees could fill the memory are refused as they're read" {
  rows = List.filled_by(100, i => "2027-01-08,LIS1,P-{i},change,999999999.99,0,,,\n")
  expect read_postings(header + rows.join(""), january(8)) fails BadInput {
    message: "LIS1's sales and refunds come to more than a file can hold, on line 101",
  }
}
