import cli
import io
import system
import time { Date }
import ./audit { Audit }
import ./batch { Batch }
import ./books { Books }
import ./nights { Night }
import ./postings { Posting, read_postings }
import ./rows
import ./tariff { Tariff, read_prices, read_rates }
import ./terms { Hotel }

// Writes a hotel group's nightly revenue files.
data Options { command: Command }

type Command =
  | export(night: Date, Export)        // write the night's files, and print their reconciliation
  | reconcile(night: Date, Reconcile)  // check a night's files as they are now, and print the same

data Export {
  books: cli.File,     // the folder for the nightly files and their journal
  postings: cli.File,  // the night's charges, packages, changes and cancellations
  rates: cli.File,     // each hotel's VAT rates
  prices: cli.File,    // each hotel's list prices, by which packages are divided
  first_night: Bool,   // start new books with this night
}

data Reconcile {
  books: cli.File,  // the folder that the night was exported to
}

Options is cli.Cli { command as "COMMAND" }

Export is cli.Cli {
  books as "--books FOLDER"
  postings as "--postings CSV"
  rates as "--rates CSV"
  prices as "--prices CSV"
}

Reconcile is cli.Cli { books as "--books FOLDER" }

// A night that's in the journal goes out as it's saved there, and any other as the audit closed it.
claim before Books.export(books, batch) {
  if books.has(batch.night.date) {
    last Books.night returned saved and saved == batch.night
  } else {
    last new_night returned closed and closed == batch.night
  }
}

claim never uses files except [files.read, io.lock, io.make_folders, Books.export]

data Refusal { message: Text }

fn export(date: Date, options: Export) -> Text {
  // A new night is made from all the postings, rates and prices that were read.
  claim before new_night(_, night, posted, used) {
    night == date
      and last read_table<List<Posting>>(options.postings) returned read
      and read == posted
      and last read_tariff returned tariff
      and identical(tariff, used)
  }

  // Its rates and prices are for the same hotels, so no code is mistyped in just one of them.
  claim before new_night(_, _, _, used) {
    every hotel: Hotel {
      used.rates.hotels().has(hotel) == used.prices.hotels().has(hotel)
    }
  }

  // No books are started unless that's asked for, and it can only be asked for their first night.
  claim before Books.export(books, _) {
    if books.dates.is_empty() {
      options.first_night
    } else {
      not options.first_night or books.dates[0] == date
    }
  }

  // Nor is any folder made unasked, until the journal is found to have a night.
  claim before io.make_folders(_, _) {
    options.first_night or any Books.open_started(_) returned found { not found.dates.is_empty() }
  }

  // A report is only printed for the night that was asked for, once its files are saved.
  claim if succeeds {
    any Books.export(_, batch) returned _ { batch.night.date == date and batch.report == result }
  }

  postings = read_table(options.postings, text => read_postings(text, date))
  existing = open_existing_books(date, options)

  // Only a new night needs the rates and prices. They're read before a new folder is made, so a
  // slip in them doesn't leave one.
  was_exported = existing is some(opened) and opened.has(date)
  tariff: Tariff? = if was_exported { none } else { read_tariff(options) }
  books = existing else Books.open_for_first_night(options.books.path(), date)

  // This is asked again, since another run may have started the books in the meantime.
  is_repeat = books.has(date)
  night = if is_repeat {
    exported_night(books, date, postings)
  } else {
    new_night(books, date, postings, tariff else panic("it's read for any night that isn't there"))
  }

  batch = Batch(night)
  books.export(batch)
  if is_repeat {
    io.print_error("revenue: {date} was exported before, and is written again unchanged")
  }

  batch.report
}

// It's none if --first-night asks for new books, and their folder has yet to be made.
fn open_existing_books(date: Date, options: Export) -> Books? {
  folder = options.books.path()
  if not options.first_night { return Books.open_started(folder) }
  if io.exists(folder) { Books.open_for_first_night(folder, date) } else { none }
}

fn exported_night(books: Books, date: Date, postings: [Posting]) -> Night {
  claim if succeeds { result.date == date }

  night = books.night(date)
  if not night.was_made_from(postings) {
    fail Refusal { message: "{date} was already exported, with other postings" }
  }

  night
}

fn new_night(books: Books, date: Date, take postings: List<Posting>, tariff: Tariff) -> Night {
  // The audit is told of every night in the journal, once and in order, before it closes this one.
  claim before Audit.recall(_, earlier) { last Books.night returned read and read == earlier }
  claim before Audit.close(audit, used) {
    audit.recalled.map(night => night.date) == books.dates
      and audit.date == date
      and audit.postings == postings
      and identical(used, tariff)
  }

  claim if succeeds { last Audit.close returned closed and closed == result }
  claim if succeeds { result.date == date and books.is_next(date) }

  books.check_is_next(date)
  var audit = Audit(date, postings)
  for earlier in books.dates { audit.recall(books.night(earlier)) }
  night = audit.close(tariff)
  if night.sheets.is_empty() {
    fail Refusal { message: "no hotel has VAT rates for {date}" }
  }

  night
}

fn reconcile(date: Date, options: Reconcile) -> Text {
  // Whatever it finds, it changes and removes nothing.
  claim never uses files except [files.read, io.lock]

  books = Books.open(options.books.path())
  if not books.is_finished(date) { fail Refusal { message: "{date} hasn't been exported" } }
  night = books.night(date)
  strays = books.strays(night)
  if not strays.is_empty() {
    fail Refusal {
      message: "the folder for {date} has revenue files that weren't exported: {strays.join(", ")}",
    }
  }

  night.sheets.map(sheet => batch.report_on(sheet, date, books.file(date, sheet.hotel))).join("\n")
}

fn read_tariff(options: Export) -> Tariff {
  rates = read_table(options.rates, read_rates)
  prices = read_table(options.prices, read_prices)
  Tariff(rates, prices) catch unmatched {
    gaps = [
      missing_rows(options.rates, unmatched.without_rates),
      missing_rows(options.prices, unmatched.without_prices),
    ]

    fail Refusal { message: gaps.filter_map(gap => gap).join("; ") }
  }
}

fn missing_rows(file: cli.File, hotels: [Hotel]) -> Text? {
  if hotels.is_empty() { none } else { "{file.text()}: there's no row for {hotels.join(", ")}" }
}

fn read_table<T: Owned>(file: cli.File, read: fn(Str) -> T fails rows.BadInput) -> T {
  text = io.read_text(file.path())
  read(text) catch e { fail Refusal { message: "{file.text()}: {e.message}" } }
}

fn run(command: Command) {
  report = match command {
    :export(date, options) => export(date, options)
    :reconcile(date, options) => reconcile(date, options)
  }

  io.write_stdout(report)
}

fn main() -> u8 {
  options = cli.read<Options>("revenue", reject_repeats: true) catch e { return cli.report(e) }
  run(options.command) catch e {
    return match e {
      Refusal(refusal) => stop(1, refusal.message)
      audit.Refused(refused) => stop(1, "{refused}")
      batch.Unreconciled(file) => stop(1, "{file.hotel}: {file.reason}")
      books.Problem(problem) => stop(1, "{problem}")
      io.Error(error) => stop(2, error.unquoted())
    }
  }

  0
}

fn stop(exit_code: u8, message: Str) -> u8 {
  io.report(exit_code, "revenue: {system.unquoted_line(message)}")
}
