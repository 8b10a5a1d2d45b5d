// What the journal's nights say about one sale. The audit is proved against this, which looks at
// every entry and forgets nothing.
import ./accounts { Account }
import ./nights { Entry, Night, Sheet }
import ./terms { Hotel, Reference }

pub type Sale = (Hotel, Reference)

pub spec fn entries_on(sheet: Sheet, sale: Sale) -> [Entry] {
  sheet.entries.filter(entry => (sheet.hotel, entry.reference) == sale)
}

pub spec fn entries_in(sheets: [Sheet], sale: Sale) -> [Entry] {
  sheets.flat_map(sheet => entries_on(sheet, sale))
}

pub spec fn entries_of(nights: [Night], sale: Sale) -> [Entry] {
  nights.flat_map(night => entries_in(night.sheets, sale))
}

// A sale's account after these entries of its own, or none if it hasn't been sold.
pub spec fn account_after(entries: [Entry]) -> Account? { entries.last()?.account }
