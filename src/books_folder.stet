// Where the books keep each thing in their folder.
part of books

type Place =
  | revenue_file(Date, Hotel)      // one hotel's file for one night
  | page(Date, is_finished: Bool)  // all that was decided on a night, which never changes
  | latest                         // the latest night's date, which outlasts a loss of the journal
  | fingerprints                   // a hash of each page, which tells it from other books' pages

// A page has this until all of its night's files are written.
const unfinished_suffix = ".unfinished"

fn path_of(folder: Path, place: Place) -> Path {
  match place {
    :revenue_file(date, hotel) => "{folder}/{date}/{hotel}.rev"
    :page(date, true) => "{folder}/journal/{date}"
    :page(date, false) => "{folder}/journal/{date}{unfinished_suffix}"
    :latest => "{folder}/latest"
    :fingerprints => "{folder}/fingerprints"
  }
}

// A proof can't tell two paths apart, so the claims on what's saved go by this function's `place`.
fn save(folder: Path, place: Place, contents: [u8]) {
  claim before io.save(path, saved, durable) {
    path == path_of(folder, place) and saved == contents and durable and io.save never called
  }

  claim if succeeds { io.save(path_of(folder, place), contents) returned _ }

  io.save(path_of(folder, place), contents)
}

fn page_names(folder: Path) -> List<Text> {
  io.list_names("{folder}/journal") catch io.Error { reason: :missing, .. } { [] }
}

// The nights whose folders haven't been moved away.
fn night_folders(folder: Path) -> List<Date> {
  io.list_names(folder).filter_map(name => Date.parse(name))
}

pub fn Books.file(self, date: Date, hotel: Hotel) -> List<u8> {
  io.read(path_of(@folder, :revenue_file(date, hotel)))
}

// The names in a night's folder that the controllers might load, but that weren't exported.
pub fn Books.strays(self, night: Night) -> List<Text> {
  // A folder that has been delivered has none.
  names = io.list_names("{@folder}/{night.date}") catch io.Error { reason: :missing, .. } { [] }
  exported = Set.of(night.sheets.map(sheet => "{sheet.hotel}.rev"))

  // What an interrupted save leaves behind doesn't end in .rev, so it needs no exception.
  names.filter(name => name.lower_ascii().ends_with(".rev") and not exported.has(name))
}
