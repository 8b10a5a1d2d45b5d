// Where the books keep each thing in their folder:
//
//     2027-01-08/LIS1.rev            one hotel's file for one night
//     journal/2027-01-08             that night's page, which never changes
//     journal/2027-01-09.unfinished  a night that's decided, but whose files may not all be written
//     latest                         the latest night's date, which outlasts a loss of the journal
//     fingerprints                   a hash of each page, which tells it from other books' pages
part of books

const unfinished_suffix = ".unfinished"

fn latest_path(folder: Path) -> Path { "{folder}/latest" }

fn fingerprints_path(folder: Path) -> Path { "{folder}/fingerprints" }

fn Books.file_path(self, date: Date, hotel: Hotel) -> Path { "{@folder}/{date}/{hotel}.rev" }

fn Books.page_path(self, date: Date, is_finished: Bool) -> Path {
  if is_finished {
    "{@folder}/journal/{date}"
  } else {
    "{@folder}/journal/{date}{unfinished_suffix}"
  }
}

fn page_names(folder: Path) -> List<Text> {
  io.list_names("{folder}/journal") catch io.Error { reason: :missing, .. } { [] }
}

// The nights whose folders haven't been moved away.
fn night_folders(folder: Path) -> List<Date> {
  io.list_names(folder).filter_map(name => Date.parse(name))
}

pub fn Books.file(self, date: Date, hotel: Hotel) -> List<u8> { io.read(@file_path(date, hotel)) }

// The names in a night's folder that the controllers might load, but that weren't exported.
pub fn Books.strays(self, night: Night) -> List<Text> {
  // A folder that has been delivered has none.
  names = io.list_names("{@folder}/{night.date}") catch io.Error { reason: :missing, .. } { [] }
  exported = Set.of(night.sheets.map(sheet => "{sheet.hotel}.rev"))

  // What an interrupted save leaves behind doesn't end in .rev, so it needs no exception.
  names.filter(name => name.lower_ascii().ends_with(".rev") and not exported.has(name))
}
