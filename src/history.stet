// What the journal's nights say about one sale. The audit is proved against this, which looks at
// every entry and forgets nothing.
import time { Date }
import ./accounts { Account, records_due, reversal_of }
import ./nights { Entry, Night, Sheet }
import ./postings { Posting }
import ./tariff { Tariff }
import ./terms { Hotel, Rates, Reference }

pub type Sale = (Hotel, Reference)

pub spec fn entries_on(sheet: Sheet, sale: Sale) -> [Entry] {
  sheet.entries.filter(entry => (sheet.hotel, entry.reference) == sale)
}

pub spec fn entries_in(sheets: [Sheet], sale: Sale) -> [Entry] {
  sheets.flat_map(sheet => entries_on(sheet, sale))
}

pub spec fn entries_of(nights: [Night], sale: Sale) -> [Entry] {
  nights.flat_map(night => entries_in(night.sheets, sale))
}

// A sale's account after these entries of its own, or none if it hasn't been sold.
pub spec fn account_after(entries: [Entry]) -> Account? { entries.last()?.account }

// A night's entries for a sale follow from the earlier nights', and leave no piece that's due.
pub spec fn carries_on(earlier: [Night], night: Night, sale: Sale, tariff: Tariff) -> Bool {
  known = account_after(entries_of(earlier, sale))
  tonight = entries_in(night.sheets, sale)
  all_follow(known, tonight, sale.0, night.date, tariff)
    and not is_due(account_after(tonight) else known, night.date)
}

// Each of a sale's entries tonight follows from the one before, and the first from `known`.
pub spec fn all_follow(
  known: Account?,
  entries: [Entry],
  hotel: Hotel,
  date: Date,
  tariff: Tariff,
) -> Bool {
  entry = entries.last() else return true
  earlier = entries[..entries.size - 1]
  all_follow(known, earlier, hotel, date, tariff)
    and follows(account_after(earlier) else known, entry, hotel, date, tariff)
}

// Whether an entry that's made on `date` is right for a sale whose account was `known`.
pub spec fn follows(
  known: Account?,
  entry: Entry,
  hotel: Hotel,
  date: Date,
  tariff: Tariff,
) -> Bool {
  opaque

  rates = tariff.rates.on(hotel, date) else return false
  match entry.event {
    :sale => known is none
      and Account.open(date, entry.account.item, hotel, tariff) returns opened
      and exports(opened, entry, date, rates)
    :later_night =>
      known is some(account) and is_due(account, date) and exports(account, entry, date, rates)
    :cancellation => known is some(account) and cancels(account, entry)
  }
}

pub spec fn is_due(known: Account?, date: Date) -> Bool {
  known is some(account) and account.pending.any(piece => piece.night <= date)
}

pub spec fn exports(account: Account, entry: Entry, date: Date, rates: Rates) -> Bool {
  is_same_sale(account, entry.account)
    and not account.is_canceled
    and not entry.account.is_canceled
    and entry.records == records_due(account.pending, date, rates)
    and entry.account.exported == account.exported + entry.records
    and entry.account.pending == account.pending.filter(piece => piece.night > date)
}

pub spec fn cancels(account: Account, entry: Entry) -> Bool {
  is_same_sale(account, entry.account)
    and not account.is_canceled
    and entry.account.is_canceled
    and entry.records == reversal_of(account.exported)
    and entry.account.exported == account.exported
}

pub spec fn is_same_sale(a: Account, b: Account) -> Bool {
  a.sold_on == b.sold_on and a.item == b.item
}

// Apart from later nights, the sheet's entries are those of its hotel's postings, in order.
pub spec fn has_postings(sheet: Sheet, postings: [Posting]) -> Bool {
  sheet.entries.filter_map(entry => entry.posting(sheet.hotel))
    == postings.filter(posting => posting.hotel == sheet.hotel)
}
