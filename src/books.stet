// The books are the nightly files, and the journal of what went into them. books_folder.stet says
// where each thing is kept, and books_checks.stet has the checks on the journal.
//
// A night is in the journal before any of its files exists, so no record can go out and then be
// forgotten or worked out differently. Its fingerprint is saved before that, so an interrupted
// export never leaves a page that doesn't fit.
part books_checks, books_folder

import io
import time { Date, epoch_day }
import ./batch { Batch }
import ./fingerprints { Fingerprints, decode_fingerprints, encode_fingerprints, fingerprint }
import ./nights { Night }
import ./pages { Page, decode_page, encode_page }
import ./terms { Hotel }

// It holds the folder's lock. `dates` are the journal's nights, oldest first.
pub type Books {
  folder: Path,
  lock: io.Lock,
  pub readonly dates: List<Date>,
  pub readonly unfinished: List<Date>,
  latest: Date?,
  fingerprints: Fingerprints,
}
  // No night is there twice, or is missing between two others.
  claim every i in 1..@dates.size { @dates[i - 1].plus_days(1) == @dates[i] }

pub fn Books.open(folder: Path) -> Books {
  lock = io.lock("{folder}/")
  names = page_names(folder)
  dates = names.filter_map(name => Date.parse(name.trim_suffix(unfinished_suffix)))
  check_unbroken(dates)
  latest = checked_latest(folder)
  check_none_lost(dates, night_folders(folder), latest)
  unfinished = names.filter_map(name => Date.parse(try name.strip_suffix(unfinished_suffix)))
  Books { folder, lock, dates, unfinished, latest, fingerprints: checked_fingerprints(folder) }
}

// Opens the books for an export that wasn't asked to start them. They've started once the journal
// has a night, so a folder alone, which a mistyped path may happen to name, isn't enough.
pub fn Books.open_started(folder: Path) -> Books {
  claim if succeeds { not result.dates.is_empty() }

  not_started = Problem.not_started("{folder}")
  books = Books.open(folder) catch io.Error { reason: :missing, .. } { fail not_started }
  if books.dates.is_empty() { fail not_started }
  books
}

// Opens books that are new, or that started on `date`.
pub fn Books.open_for_first_night(folder: Path, date: Date) -> Books {
  claim if succeeds { result.dates.is_empty() or result.dates[0] == date }

  io.make_folders(folder)
  books = Books.open(folder)
  books.check_first_night(date)
  books
}

pub fn Books.has(self, date: Date) -> Bool { @dates.has(date) }

pub fn Books.is_finished(self, date: Date) -> Bool { @has(date) and not @unfinished.has(date) }

pub fn Books.night(self, date: Date) -> Night {
  require @has(date)
  claim if succeeds { result.date == date }

  // It's the whole night, as its page has it, and that page fits any fingerprint the night has.
  claim if succeeds {
    last io.read(path_of(@folder, :page(date, @is_finished(date)))) returned contents
      and decode_page(contents)?.night == result
      and if @fingerprints.by_night.get(date) is some(own) { fingerprint(contents) == own }
  }

  @checked_night(date, io.read(path_of(@folder, :page(date, @is_finished(date)))))
}

// Enters the night in the journal, unless it's already there, and writes its files.
pub fn Books.export(take self, batch: Batch) {
  proved require @has(batch.night.date) or @is_next(batch.night.date)

  spec tonight = batch.night.date

  // Everything is saved in these books' folder, and nothing after a save that failed.
  claim never uses io.save except [save]
  claim before save(folder, _, _) { folder == @folder and io.save never failed }

  // The next four claims follow the order of the saves. The fingerprints come first, and are only
  // saved for a new night.
  claim before save(_, place, _) {
    if place is :fingerprints { not @has(tonight) and save never called }
  }

  // Tonight's page comes straight after them, so it's only saved once. They have its fingerprint,
  // and keep every earlier night's.
  claim before save(_, place, page) {
    if place is :page(_, _) {
      place == :page(tonight, is_finished: false)
        and decode_page(page)?.night == batch.night
        and last save(_, previous, listed) returned _
        and previous is :fingerprints
        and decode_fingerprints(listed) is some(Fingerprints { by_night })
        and by_night.get(tonight) == fingerprint(page)
        and every earlier in @dates { @is_kept(by_night, earlier) }
    }
  }

  // The latest night's date is only noted once tonight is in the journal.
  claim before save(_, place, noted) {
    if place is :latest {
      (@has(tonight) or save(_, :page(tonight, is_finished: false)) returned _)
        and Date.parse(noted) == @expected_latest(tonight)
    }
  }

  // Only then is a revenue file saved, and it's one of the batch's.
  claim before save(_, place, contents) {
    if place is :revenue_file(night, hotel) {
      save(_, :latest) returned _
        and night == tonight
        and any file in batch.files { file.hotel == hotel and contents == file.contents }
    }
  }

  // The night isn't finished until all of its files are saved.
  claim before io.rename(_, _, _) { @has_saved(batch) }
  claim if succeeds { @has_saved(batch) }
  claim if succeeds { @is_finished(tonight) or io.rename returned _ }

  // Nothing is removed, and only this night's page is moved, so no other night is lost.
  claim never uses files except [io.read, io.save, io.rename, io.make_folders, io.sync]
  claim before io.rename(from, to, durable) {
    durable
      and from == path_of(@folder, :page(tonight, is_finished: false))
      and to == path_of(@folder, :page(tonight, is_finished: true))
  }

  date = batch.night.date
  unfinished_page: Place = :page(date, is_finished: false)
  io.make_folders("{@folder}/journal")
  if @has(date) {
    io.sync("{@folder}/journal")  // An earlier run may have been killed before it did this.
  } else {
    page = encode_page(Page { first_date: @dates.first() else date, night: batch.night })
    save(@folder, :fingerprints, encode_fingerprints(@fingerprints_with(date, page)))
    save(@folder, unfinished_page, page)
  }

  save(@folder, :latest, "{@latest_after(date)}")
  io.make_folders("{@folder}/{date}")
  for file in batch.files {
    save(@folder, :revenue_file(date, file.hotel), file.contents)
  }

  if not @is_finished(date) {
    io.rename(path_of(@folder, unfinished_page), path_of(@folder, :page(date, is_finished: true)))
  }
}

// The date that the file `latest` gets when this night is exported.
fn Books.latest_after(self, date: Date) -> Date {
  // A new night is always the latest.
  if not @has(date) { return date }

  // The journal is only asked if the file is missing. Its last page may be from other books, and
  // noting that page's date would get it past `is_own_page`.
  so_far = @latest else @dates[@dates.size - 1]

  // The date stays as it is, unless this night was interrupted before its own was noted.
  max(so_far, date)
}

// The fingerprints of the journal's pages, and of a new one.
fn Books.fingerprints_with(self, date: Date, page: [u8]) -> Fingerprints {
  claim if succeeds { result.by_night.get(date) == fingerprint(page) }
  claim if succeeds and not @has(date) {
    every earlier in @dates { @is_kept(result.by_night, earlier) }
  }

  var by_night = Map<Date, u64>()
  for i, earlier in @dates {
    invariant every done in @dates[..i] { @is_kept(by_night, done) }

    by_night[earlier] = @fingerprints.by_night.get(earlier)
      else fingerprint(io.read(path_of(@folder, :page(earlier, is_finished: true))))
  }

  by_night[date] = fingerprint(page)
  Fingerprints { by_night }
}

// The night has a fingerprint, and if it had one before, it's the same.
spec fn Books.is_kept(self, by_night: Map<Date, u64>, date: Date) -> Bool {
  by_night.has(date) and if @fingerprints.by_night.get(date) is some(own) { by_night[date] == own }
}

// What `latest` has to hold once tonight is in the journal.
spec fn Books.expected_latest(self, tonight: Date) -> Date {
  match (@has(tonight), @latest) {
    (false, _) => tonight
    (true, some(noted)) => max(tonight, noted)
    (true, none) => max(tonight, @dates[@dates.size - 1])
  }
}

spec fn Books.has_saved(self, batch: Batch) -> Bool {
  every file in batch.files {
    save(@folder, :revenue_file(batch.night.date, file.hotel), file.contents) returned _
  }
}
