// The checks on the journal, with what each one catches.
//
// Whenever the books are opened, and without reading any page:
//     check_unbroken        a night that's there twice, or is missing between two others
//     checked_latest        a damaged `latest`
//     check_none_lost       a lost page that a night's folder or `latest` still shows
//     checked_fingerprints  a damaged `fingerprints`
//
// Whenever a page is read, as all of them are for a new night:
//     checked_night         a page that's damaged, or is another night's or other books'; and
//                           lost pages at the start of the journal
//
// For the night that's being exported:
//     check_first_night     --first-night for any other night than the books' first
//     check_is_next         a new night that's out of turn, or comes while one is unfinished
part of books

pub type Problem =
  | missing_page(Date)
  | damaged_page(Date)
  | repeated_page(Date)
  | foreign_page(Date)
  | damaged_latest
  | damaged_fingerprints
  | unfinished(Date)
  | out_of_turn(latest: Date)
  | not_started(folder: Text)
  | already_started(first: Date)

pub Problem is Shown {
  fn text(self) -> Text {
    match self {
      :missing_page(date) => "the journal has lost {date}, so restore it from a backup"
      :damaged_page(date) => "the journal for {date} is damaged, so restore it from a backup"
      :repeated_page(date) => "the journal has {date} twice, as finished and as unfinished"
      :foreign_page(date) =>
        "the journal stops fitting at {date}, since these books didn't save that page"
      :damaged_latest => "the file named latest has to hold the date of the latest night exported"
      :damaged_fingerprints =>
        "the file named fingerprints is damaged, so restore it from a backup or move it away"
      :unfinished(date) => "the export of {date} didn't finish, so run it again"
      :out_of_turn(latest) => "nights go out one after another, and the latest is {latest}"
      :not_started(folder) =>
        "there are no books in {folder}, so check --books, or start new ones with --first-night"
      :already_started(first) => "--first-night is only for these books' first night, {first}"
    }
  }
}

fn check_unbroken(dates: [Date]) {
  claim if succeeds {
    every i in 1..dates.size { dates[i - 1].plus_days(1) == dates[i] }
  }

  for i in 1..dates.size {
    if dates[i] == dates[i - 1] { fail Problem.repeated_page(dates[i]) }
    next = dates[i - 1].plus_days(1) else panic("the names are sorted, so a later date follows")
    if next != dates[i] { fail Problem.missing_page(next) }
  }
}

fn checked_latest(folder: Path) -> Date? {
  noted = io.read(path_of(folder, :latest)) catch io.Error { reason: :missing, .. } { return none }
  Date.parse(noted.trim()) else fail Problem.damaged_latest
}

fn check_none_lost(dates: [Date], undelivered: [Date], latest: Date?) {
  for date in undelivered {
    if not dates.has(date) { fail Problem.missing_page(date) }
  }

  if latest is some(date) and not dates.has(date) { fail Problem.missing_page(date) }
}

fn checked_fingerprints(folder: Path) -> Fingerprints {
  saved = io.read(path_of(folder, :fingerprints)) catch io.Error { reason: :missing, .. } {
    return Fingerprints {}
  }

  decode_fingerprints(saved) else fail Problem.damaged_fingerprints
}

// `saved` is what the journal has under this date.
fn Books.checked_night(self, date: Date, saved: [u8]) -> Night {
  page = decode_page(saved) else fail Problem.damaged_page(date)
  if page.night.date != date { fail Problem.damaged_page(date) }
  if not @is_own_page(date, saved) { fail Problem.foreign_page(date) }
  if page.first_date != @dates[0] { fail Problem.missing_page(page.first_date) }
  take page.night
}

fn Books.is_own_page(self, date: Date, page: [u8]) -> Bool {
  if @fingerprints.by_night.get(date) is some(own) { return fingerprint(page) == own }

  // It may be an earlier version's, but none of those finished a night before noting its date.
  latest = @latest else return true
  date <= latest or not @is_finished(date)
}

fn Books.check_first_night(self, date: Date) {
  // This refuses a damaged page, and a journal whose earliest night isn't really the first. A later
  // page from other books doesn't stop the first night from being repeated.
  for exported in @dates {
    _ = @night(exported) catch Problem.foreign_page(_) {}
  }

  if @dates.first() is some(first) and first != date { fail Problem.already_started(first) }
}

pub spec fn Books.is_next(self, date: Date) -> Bool {
  @unfinished.is_empty()
    and if @dates.last() is some(latest) { epoch_day(date) == epoch_day(latest) + 1 }
}

pub fn Books.check_is_next(self, date: Date) {
  claim succeeds == @is_next(date)

  if @unfinished.first() is some(earlier) { fail Problem.unfinished(earlier) }
  if @dates.last() is some(latest) and latest.plus_days(1) != date {
    fail Problem.out_of_turn(latest)
  }
}
