// The tests in this folder run the real main on a simulated machine. These helpers run its
// commands, word its refusals, and read or tamper with its books.
import io
import system
import time { Date }
import server/scenarios {
  CommandResult, main_host, read_file, read_file_bytes, remove_file, run_command, write_file,
}
import ../main
import ../samples { january, postings_csv, prices_csv, rates_csv }

pub const charge = "LIS1,F-1,meal,22.61,,,,"
pub const stay = "LIS1,P-1,package,300,3,1,0,2"
pub const cancel_stay = "LIS1,P-1,cancel,,,,,"

pub fn with_tool(scene: fn()) {
  scenarios.run(
    main.main,
    autostart: false,
    files: [("rates", rates_csv), ("prices", prices_csv)],
    scene,
  )
}

// An export's options. A test names only those that it changes.
pub data Given {
  first_night: Bool = false,
  books: Text = "books",
  postings: Text = "postings",
  rates: Text = "rates",
  prices: Text = "prices",
}

pub fn Given.command(self, night: Date) -> Text {
  "export {night} --books {@books} --postings {@postings} --rates {@rates} --prices {@prices}"
    + if @first_night { " --first-night" } else { "" }
}

// Saves the postings, and returns the command that exports them.
pub fn export_command(day: Int, posting_rows: [Str], given: Given = Given {}) -> Text {
  write_file(given.postings, postings_csv(day, posting_rows))
  given.command(january(day))
}

// The tests' books start on January 8.
pub fn first_command(posting_rows: [Str]) -> Text {
  export_command(8, posting_rows, Given { first_night: true })
}

pub fn reconcile_command(day: Int) -> Text { "reconcile {january(day)} --books books" }

pub fn try_start(posting_rows: [Str]) -> CommandResult { run_command(first_command(posting_rows)) }

pub fn start_books(posting_rows: [Str]) {
  result = try_start(posting_rows)
  expect result.exit_code == 0 and result.stderr == ""
}

pub fn try_export(day: Int, posting_rows: [Str]) -> CommandResult {
  run_command(export_command(day, posting_rows))
}

pub fn export_night(day: Int, posting_rows: [Str]) {
  result = try_export(day, posting_rows)
  expect result.exit_code == 0 and result.stderr == ""
}

pub fn start_quiet_books(last_day: Int) {
  start_books([])
  for day in 9..=last_day { export_night(day, []) }
}

// Exports a night for each list of rows, starting on January 8.
pub fn export_all(folder: Str, nightly_rows: [List<Str>]) {
  for i, posted in nightly_rows {
    command = export_command(8 + i, posted, Given { first_night: i == 0, books: folder })
    expect run_command(command).exit_code == 0
  }
}

pub fn refused(message: Str) -> CommandResult {
  CommandResult { exit_code: 1, stderr: "revenue: {message}\n" }
}

pub fn no_books_in(folder: Str) -> Text {
  "there are no books in {folder}, so check --books, or start new ones with --first-night"
}

pub fn strays_on(day: Int, names: Str) -> Text {
  "the folder for {january(day)} has revenue files that weren't exported: {names}"
}

pub fn stops_fitting(day: Int) -> Text {
  "the journal stops fitting at {january(day)}, since these books didn't save that page"
}

// Every file and folder on the machine.
pub fn disk_contents() -> (Map<Text, List<u8>>, Map<Text, Bool>) {
  main_host().edit_disk(disk => (disk.files, disk.folders))
}

pub fn expect_harmless_refusal(command: Str, message: Str) {
  contents = disk_contents()
  expect run_command(command) == refused(message)
  expect disk_contents() == contents
}

pub fn details(day: Int) -> List<Text> {
  file = read_file("books/{january(day)}/LIS1.rev") else panic("there's no such file")
  file.lines().filter(line => line.starts_with("D")).map(line => Text(line))
}

pub fn journal_page(day: Int) -> List<u8> {
  read_file_bytes("books/journal/{january(day)}") else panic("it was exported")
}

pub fn put_page(day: Int, page: [u8]) { write_file("books/journal/{january(day)}", page) }

pub fn make_folders(path: Str) {
  main_host().run_function(() => io.make_folders(system.any_path(path)))
}

// Takes a night's folder away, as is allowed once its files are delivered.
pub fn deliver(day: Int) {
  folder = "books/{january(day)}"
  for hotel in ["FNC1", "LIS1"] { remove_file("{folder}/{hotel}.rev") }
  main_host().edit_disk(disk => { _ = disk.folders.swap_remove(folder) })
}

// Leaves a night's page as it is before all of its files are written.
pub fn unfinish(day: Int) {
  write_file("books/journal/{january(day)}.unfinished", journal_page(day))
  remove_file("books/journal/{january(day)}")
}

pub fn damage(path: Str, position: u16, flip: u8) {
  var contents = read_file_bytes(path) else panic("there's no such file")
  contents[Int(position) % contents.size] ^= flip
  write_file(path, contents)
}
