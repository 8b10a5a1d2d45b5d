// The folder that holds the nightly files, and the journal of what went into them:
//
//     2027-01-08/LIS1.rev            one hotel's file for one night
//     journal/2027-01-08             that night's entries, which never change
//     journal/2027-01-09.unfinished  a night that's decided, but whose files may not all be written
//     latest                         the latest night's date, which outlasts a loss of the journal
//     fingerprints                   a hash of each page, which tells it from other books' pages
//
// A night is in the journal before any of its files exists, so no record can go out and then be
// forgotten or worked out differently. Its fingerprint is saved before that, so an interrupted
// export never leaves a page that doesn't fit.
import io
import time { Date, epoch_day }
import ./batch { Batch }
import ./fingerprints { Fingerprints, decode_fingerprints, encode_fingerprints, fingerprint }
import ./nights { Night }
import ./pages { Page, decode_page, encode_page }
import ./terms { Hotel }

// It holds the folder's lock. `dates` are the journal's nights, oldest first.
pub type Books {
  folder: Path,
  lock: io.Lock,
  pub readonly dates: List<Date>,
  pub readonly unfinished: List<Date>,
  latest: Date?,
  fingerprints: Fingerprints,
}
  // No night is there twice, or is missing between two others.
  claim every i in 1..@dates.size { @dates[i - 1].plus_days(1) == @dates[i] }

pub type Problem =
  | missing_page(Date)
  | damaged_page(Date)
  | repeated_page(Date)
  | foreign_page(Date)
  | damaged_latest
  | damaged_fingerprints
  | unfinished(Date)
  | out_of_turn(latest: Date)
  | not_started(folder: Text)
  | already_started(first: Date)

pub Problem is Shown {
  fn text(self) -> Text {
    match self {
      :missing_page(date) => "the journal has lost {date}, so restore it from a backup"
      :damaged_page(date) => "the journal for {date} is damaged, so restore it from a backup"
      :repeated_page(date) => "the journal has {date} twice, as finished and as unfinished"
      :foreign_page(date) =>
        "the journal stops fitting at {date}, since these books didn't save that page"
      :damaged_latest => "the file named latest has to hold the date of the latest night exported"
      :damaged_fingerprints =>
        "the file named fingerprints is damaged, so restore it from a backup or move it away"
      :unfinished(date) => "the export of {date} didn't finish, so run it again"
      :out_of_turn(latest) => "nights go out one after another, and the latest is {latest}"
      :not_started(folder) =>
        "there are no books in {folder}, so check --books, or start new ones with --first-night"
      :already_started(first) => "--first-night is only for these books' first night, {first}"
    }
  }
}

const unfinished_suffix = ".unfinished"

pub fn Books.open(folder: Path) -> Books {
  lock = io.lock("{folder}/")
  names = io.list_names("{folder}/journal") catch io.Error { reason: :missing, .. } { [] }
  dates = names.filter_map(name => Date.parse(name.trim_suffix(unfinished_suffix)))
  for i in 1..dates.size {
    if dates[i] == dates[i - 1] { fail Problem.repeated_page(dates[i]) }
    next = dates[i - 1].plus_days(1) else panic("the names are sorted, so a later date follows")
    if next != dates[i] { fail Problem.missing_page(next) }
  }

  latest = read_latest(folder)
  for date in dates_gone_out(folder, latest) {
    if not dates.has(date) { fail Problem.missing_page(date) }
  }

  unfinished = names.filter_map(name => Date.parse(try name.strip_suffix(unfinished_suffix)))
  Books { folder, lock, dates, unfinished, latest, fingerprints: read_fingerprints(folder) }
}

// Opens the books for an export that wasn't asked to start them. They've started once the journal
// has a night, so a folder alone, which a mistyped path may happen to name, isn't enough.
pub fn Books.open_started(folder: Path) -> Books {
  claim if succeeds { not result.dates.is_empty() }

  not_started = Problem.not_started("{folder}")
  books = Books.open(folder) catch io.Error { reason: :missing, .. } { fail not_started }
  if books.dates.is_empty() { fail not_started }
  books
}

// Opens books that are new, or that started on `date`.
pub fn Books.open_for_first_night(folder: Path, date: Date) -> Books {
  claim if succeeds { result.dates.is_empty() or result.dates[0] == date }

  io.make_folders(folder)
  books = Books.open(folder)

  // This refuses a damaged page, and a journal whose earliest night isn't really the first. A later
  // page from other books doesn't stop the first night from being repeated.
  for exported in books.dates {
    _ = books.night(exported) catch Problem.foreign_page(_) {}
  }

  if books.dates.first() is some(first) and first != date { fail Problem.already_started(first) }
  books
}

// The nights that are known to have gone out, without asking the journal.
fn dates_gone_out(folder: Path, latest: Date?) -> List<Date> {
  undelivered = io.list_names(folder).filter_map(name => Date.parse(name))
  if latest is some(date) { undelivered + [date] } else { undelivered }
}

fn read_latest(folder: Path) -> Date? {
  noted = io.read(latest_path(folder)) catch io.Error { reason: :missing, .. } { return none }
  Date.parse(noted.trim()) else fail Problem.damaged_latest
}

fn read_fingerprints(folder: Path) -> Fingerprints {
  saved = io.read(fingerprints_path(folder)) catch io.Error { reason: :missing, .. } {
    return Fingerprints {}
  }

  decode_fingerprints(saved) else fail Problem.damaged_fingerprints
}

pub fn Books.has(self, date: Date) -> Bool { @dates.has(date) }

pub fn Books.is_finished(self, date: Date) -> Bool { @has(date) and not @unfinished.has(date) }

pub fn Books.file(self, date: Date, hotel: Hotel) -> List<u8> { io.read(@file_path(date, hotel)) }

// The names in a night's folder that the controllers might load, but that weren't exported.
pub fn Books.strays(self, night: Night) -> List<Text> {
  // A folder that has been delivered has none.
  names = io.list_names("{@folder}/{night.date}") catch io.Error { reason: :missing, .. } { [] }
  exported = Set.of(night.sheets.map(sheet => "{sheet.hotel}.rev"))

  // What an interrupted save leaves behind doesn't end in .rev, so it needs no exception.
  names.filter(name => name.lower_ascii().ends_with(".rev") and not exported.has(name))
}

pub fn Books.night(self, date: Date) -> Night {
  require @has(date)
  claim if succeeds { result.date == date }

  // It's the whole night, as its page has it, and that page fits any fingerprint the night has.
  claim if succeeds {
    last io.read(@page_path(date, @is_finished(date))) returned contents
      and decode_page(contents)?.night == result
      and if @fingerprints.by_night.get(date) is some(own) { fingerprint(contents) == own }
  }

  saved = io.read(@page_path(date, @is_finished(date)))
  page = decode_page(saved) else fail Problem.damaged_page(date)
  if page.night.date != date { fail Problem.damaged_page(date) }
  if not @is_own_page(date, saved) { fail Problem.foreign_page(date) }
  if page.first_date != @dates[0] { fail Problem.missing_page(page.first_date) }
  take page.night
}

fn Books.is_own_page(self, date: Date, page: [u8]) -> Bool {
  if @fingerprints.by_night.get(date) is some(own) { return fingerprint(page) == own }

  // It may be an earlier version's, but none of those finished a night before noting its date.
  latest = @latest else return true
  date <= latest or not @is_finished(date)
}

pub spec fn Books.is_next(self, date: Date) -> Bool {
  @unfinished.is_empty()
    and if @dates.last() is some(latest) { epoch_day(date) == epoch_day(latest) + 1 }
}

// The nights that `date` follows on from. It fails unless that date is the next to go out.
pub fn Books.dates_before(self, date: Date) -> [Date] {
  claim succeeds == @is_next(date)
  claim if succeeds { result == @dates }

  if @unfinished.first() is some(earlier) { fail Problem.unfinished(earlier) }
  if @dates.last() is some(latest) and latest.plus_days(1) != date {
    fail Problem.out_of_turn(latest)
  }

  @dates
}

// Enters the night in the journal, unless it's already there, and writes its files.
pub fn Books.export(take self, batch: Batch) {
  proved require @has(batch.night.date) or @is_next(batch.night.date)

  // A new night's fingerprint is saved first and then its page, and neither is saved again. All
  // else that's saved is the latest night's date, and then the batch's files.
  claim before io.save(path, contents, durable) {
    durable
      and io.save never failed
      and if @has(batch.night.date) or io.save.calls.size >= 2 {
        @notes_latest(batch, path, contents)
          or (any io.save(noted_at, noted, _) returned _ { @notes_latest(batch, noted_at, noted) })
            and any file in batch.files {
              path == @file_path(batch.night.date, file.hotel) and contents == file.contents
            }
      } else if io.save returned _ {
        path == @page_path(batch.night.date, false)
          and decode_page(contents)?.night == batch.night
          and last io.save(fingerprints_path(@folder), listed, _) returned _
          and decode_fingerprints(listed) is some(Fingerprints { by_night })
          and by_night.get(batch.night.date) == fingerprint(contents)
          and every earlier in @dates { @is_kept(by_night, earlier) }
      } else {
        path == fingerprints_path(@folder)
      }
  }

  // The night isn't finished until all of its files are saved.
  claim before io.rename(_, _, _) { @has_saved(batch) }
  claim if succeeds { @has_saved(batch) }
  claim if succeeds { @is_finished(batch.night.date) or io.rename returned _ }

  // Nothing is removed, and only this night's page is moved, so no other night is lost.
  claim never uses files except [io.read, io.save, io.rename, io.make_folders, io.sync]
  claim before io.rename(from, to, durable) {
    durable
      and from == @page_path(batch.night.date, false)
      and to == @page_path(batch.night.date, true)
  }

  date = batch.night.date
  is_new = not @has(date)
  unfinished_path = @page_path(date, is_finished: false)
  io.make_folders("{@folder}/journal")
  if is_new {
    page = encode_page(Page { first_date: @dates.first() else date, night: batch.night })
    io.save(fingerprints_path(@folder), encode_fingerprints(@fingerprints_with(date, page)))
    io.save(unfinished_path, page)
  } else {
    io.sync("{@folder}/journal")  // An earlier run may have been killed before it did this.
  }

  // Noting a later page's date would make it pass, even if it's from other books.
  latest = if is_new { date } else { max(date, @latest else @dates[@dates.size - 1]) }
  io.save(latest_path(@folder), "{latest}")
  io.make_folders("{@folder}/{date}")
  for file in batch.files { io.save(@file_path(date, file.hotel), file.contents) }
  if not @is_finished(date) {
    io.rename(unfinished_path, @page_path(date, is_finished: true))
  }
}

// The fingerprints of the journal's pages, and of a new one.
fn Books.fingerprints_with(self, date: Date, page: [u8]) -> Fingerprints {
  claim if succeeds { result.by_night.get(date) == fingerprint(page) }
  claim if succeeds and not @has(date) {
    every earlier in @dates { @is_kept(result.by_night, earlier) }
  }

  var by_night = Map<Date, u64>()
  for i, earlier in @dates {
    invariant every done in @dates[..i] { @is_kept(by_night, done) }

    by_night[earlier] = @fingerprints.by_night.get(earlier)
      else fingerprint(io.read(@page_path(earlier, is_finished: true)))
  }

  by_night[date] = fingerprint(page)
  Fingerprints { by_night }
}

// The night has a fingerprint, and if it had one before, it's the same.
spec fn Books.is_kept(self, by_night: Map<Date, u64>, date: Date) -> Bool {
  by_night.has(date) and if @fingerprints.by_night.get(date) is some(own) { by_night[date] == own }
}

spec fn Books.notes_latest(self, batch: Batch, path: Path, contents: [u8]) -> Bool {
  path == latest_path(@folder)
    and Date.parse(contents)
      == if @has(batch.night.date) {
        max(batch.night.date, @latest else @dates[@dates.size - 1])
      } else {
        batch.night.date
      }
}

spec fn Books.has_saved(self, batch: Batch) -> Bool {
  every file in batch.files {
    io.save(@file_path(batch.night.date, file.hotel), file.contents) returned _
  }
}

fn latest_path(folder: Path) -> Path { "{folder}/latest" }

fn fingerprints_path(folder: Path) -> Path { "{folder}/fingerprints" }

fn Books.file_path(self, date: Date, hotel: Hotel) -> Path { "{@folder}/{date}/{hotel}.rev" }

fn Books.page_path(self, date: Date, is_finished: Bool) -> Path {
  if is_finished {
    "{@folder}/journal/{date}"
  } else {
    "{@folder}/journal/{date}{unfinished_suffix}"
  }
}
