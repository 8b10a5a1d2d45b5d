// All that was decided on one night. Its files and its reconciliation are made from this alone.
import time { Date }
import ./accounts { Account }
import ./layout { Detail }
import ./postings { Change, Posting }
import ./records { Record }
import ./revenue_file { Writer }
import ./terms { Amount, Hotel, Rates, Reference }

// A change is boxed, so that other entries needn't have room for one.
pub type Event = sale | cancellation | later_night | change(to: Box<Change>, earlier_price: Amount)

// `account` is as the event left it, and `records` are what the event put in the file.
pub data Entry { reference: Reference, event: Event, account: Account, records: List<Record> }

// One hotel's night. It has an entry for each posting, in order, and then the later nights of
// packages that were sold before.
pub data Sheet { hotel: Hotel, rates: Rates, entries: List<Entry> = [] }

// The sheets are in order of hotel.
pub data Night { date: Date, sheets: List<Sheet> }

pub fn Night.was_made_from(self, postings: [Posting]) -> Bool {
  @sheets.flat_map(sheet => sheet.postings()) == postings.sorted_by(posting => posting.hotel)
}

fn Sheet.postings(self) -> List<Posting> { @entries.filter_map(entry => entry.posting(@hotel)) }

// The posting that this entry of a hotel's was made for.
pub fn Entry.posting(self, hotel: Hotel) -> Posting? {
  match @event {
    :sale => Posting { hotel, reference: @reference, action: :sell(@account.item) }
    :cancellation => Posting { hotel, reference: @reference, action: :cancel }
    :later_night => none
    :change(change, _) => Posting { hotel, reference: @reference, action: :change(change) }
  }
}

pub spec fn details_of(entries: [Entry]) -> [Detail] {
  entries.flat_map(entry => entry.records.map(record => Detail {
    reference: entry.reference,
    record,
  }))
}

pub fn Sheet.file(self, date: Date) -> Text {
  // The file has each of the entries' records once, in order, and nothing else.
  claim if succeeds { layout.is_file(result, @hotel, date, details_of(@entries)) }
  claim fails == (details_of(@entries).size > 999_999)

  var writer = Writer(@hotel, date)
  for i, entry in @entries {
    invariant writer.written == details_of(@entries[..i])

    for j, record in entry.records {
      invariant writer.written
        == details_of(@entries[..i])
          + entry.records[..j].map(done => Detail { reference: entry.reference, record: done })

      writer.add(entry.reference, record)
    }
  }

  writer.finish()
}
