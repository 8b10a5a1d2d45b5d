// What the journal's nights say about one sale. The audit is proved against this, which looks at
// every entry and forgets nothing.
import time { Date }
import ./accounts { Account, sends_out_due_pieces, reversal_of, settles }
import ./nights { Entry, Night, Sheet }
import ./postings { Posting }
import ./records { Piece, Record }
import ./tariff { Tariff }
import ./terms { Euros, Hotel, Reference }

pub type Sale = (Hotel, Reference)

pub spec fn entries_on(sheet: Sheet, sale: Sale) -> [Entry] {
  sheet.entries.filter(entry => (sheet.hotel, entry.reference) == sale)
}

pub spec fn entries_in(sheets: [Sheet], sale: Sale) -> [Entry] {
  sheets.flat_map(sheet => entries_on(sheet, sale))
}

pub spec fn entries_of(nights: [Night], sale: Sale) -> [Entry] {
  nights.flat_map(night => entries_in(night.sheets, sale))
}

// A sale's account after these entries of its own, or none if it hasn't been sold.
pub spec fn account_after(entries: [Entry]) -> Account? { entries.last()?.account }

// A night's entries for a sale follow from the earlier nights', and leave no piece that's due.
pub spec fn carries_on(earlier: [Night], night: Night, sale: Sale, tariff: Tariff) -> Bool {
  known = account_after(entries_of(earlier, sale))
  tonight = entries_in(night.sheets, sale)
  all_follow(known, tonight, sale.0, night.date, tariff)
    and not is_due(account_after(tonight) else known, night.date)
}

// Each of a sale's entries tonight follows from the one before, and the first from `known`.
// Only the first can be a change, so none of tonight's pieces goes out ahead of one.
pub spec fn all_follow(
  known: Account?,
  entries: [Entry],
  hotel: Hotel,
  date: Date,
  tariff: Tariff,
) -> Bool {
  entry = entries.last() else return true
  earlier = entries[..entries.size - 1]
  all_follow(known, earlier, hotel, date, tariff)
    and follows(account_after(earlier) else known, entry, hotel, date, tariff)
    and if entry.event is :change(_, _) { earlier.is_empty() }
}

// Whether an entry that's made on `date` is right for a sale whose account was `known`.
pub spec fn follows(
  known: Account?,
  entry: Entry,
  hotel: Hotel,
  date: Date,
  tariff: Tariff,
) -> Bool {
  opaque

  rates = tariff.rates.on(hotel, date) else return false
  if entry.account.is_canceled != (entry.event is :cancellation) { return false }
  match (entry.event, known) {
    (:sale, none) => entry.account.sold_on == date
      and entry.account.latest_change is none
      and entry.account.exported == entry.records
      and Account.open(date, entry.account.item, hotel, tariff) returns opened
      and sends_out_due_pieces(
        opened.item, opened.pending, entry.records, entry.account.pending, date, rates,
      )
    (:later_night, some(account)) => is_same_sale(account, entry.account)
      and is_due(account, date)
      and entry.account.latest_change == account.latest_change
      and entry.account.exported == account.exported + entry.records
      and sends_out_due_pieces(
        account.item, account.pending, entry.records, entry.account.pending, date, rates,
      )
    (:cancellation, some(account)) => is_same_sale(account, entry.account)
      and not account.is_canceled
      and entry.account.latest_change == account.latest_change
      and entry.account.exported == account.exported
      and entry.records == reversal_of(account.exported)
    (:change(change, earlier_price), some(account)) => is_same_sale(account, entry.account)
      and account.is_changeable(date)
      and earlier_price == account.price()
      and entry.account.price() == change.price()
      and entry.account.latest_change?.night == date
      and entry.account.exported == account.exported + entry.records
      and settles(
        change, account.exported, entry.records, entry.account.pending, date, hotel, rates, tariff,
      )
    else => false
  }
}

pub spec fn is_due(known: Account?, date: Date) -> Bool {
  known is some(account) and account.pending.any(piece => piece.night <= date)
}

pub spec fn is_same_sale(a: Account, b: Account) -> Bool {
  a.sold_on == b.sold_on and a.item == b.item
}

// Apart from later nights, the sheet's entries are those of its hotel's postings, in order.
pub spec fn has_postings(sheet: Sheet, postings: [Posting]) -> Bool {
  sheet.entries.filter_map(entry => entry.posting(sheet.hotel))
    == postings.filter(posting => posting.hotel == sheet.hotel)
}

// A package has no record of 0.00, unless that reverses one.
pub spec fn leaves_out_zeros(entry: Entry) -> Bool {
  opaque

  if entry.account.item is :package(_) and entry.event is not :cancellation {
    every record in entry.records { record.gross != 0 }
  }
}

// The price in a sale's latest change, or else the one that it was sold for.
pub spec fn posted_price(entries: [Entry]) -> Euros {
  entry = entries.last() else return 0
  match entry.event {
    :sale => entry.account.item.price()
    :change(change, _) => change.price()
    :cancellation | :later_night => posted_price(entries[..entries.size - 1])
  }
}

// What the controllers have had of one sale, after any number of nights that `Audit.close` made one
// after another. Each night may have had other rates and prices.
pub proof fn every_cent_goes_out_once(journal: [Night], tariffs: [Tariff], sale: Sale) {
  require tariffs.size == journal.size
  require every i, night in journal { carries_on(journal[..i], night, sale, tariffs[i]) }

  spec entries = entries_of(journal, sale)
  spec sent = entries.flat_map(entry => entry.records)
  claim is_accounted_for(entries)
  claim if account_after(entries) is some(account) {
    if account.is_canceled {
      sent.sum(record => record.gross) == 0 and sent.sum(record => record.vat) == 0
    } else {
      sent.sum(record => record.gross) + account.pending.sum(piece => piece.gross)
        == posted_price(entries)
    }
  }

  claim if journal.last() is some(latest) { not is_due(account_after(entries), latest.date) }

  if account_after(entries) is some(account) { reversal_leaves_nothing(account.exported) }
  if journal.last() is some(latest) {
    count = journal.size - 1
    every_cent_goes_out_once(journal[..count], tariffs[..count], sale)
    stays_accounted_for(
      entries_of(journal[..count], sale),
      entries_in(latest.sheets, sale),
      sale.0,
      latest.date,
      tariffs[count],
    )
  }
}

// A sale's entries have its exported records once each, and then their reversal if it's canceled.
pub spec fn is_accounted_for(entries: [Entry]) -> Bool {
  account = account_after(entries) else return true
  reversal = if account.is_canceled { reversal_of(account.exported) } else { [] }
  entries.flat_map(entry => entry.records) == account.exported + reversal
    and account.item == entries[0].account.item
    and account.price() == posted_price(entries)
}

proof fn stays_accounted_for(
  earlier: [Entry],
  tonight: [Entry],
  hotel: Hotel,
  date: Date,
  tariff: Tariff,
) {
  require is_accounted_for(earlier),
    all_follow(account_after(earlier), tonight, hotel, date, tariff)
  claim is_accounted_for(earlier + tonight)

  if tonight.last() is some(entry) {
    above = tonight[..tonight.size - 1]
    stays_accounted_for(earlier, above, hotel, date, tariff)
    one_more_is_accounted_for(earlier + above, entry, hotel, date, tariff)
  }
}

proof fn one_more_is_accounted_for(
  earlier: [Entry],
  entry: Entry,
  hotel: Hotel,
  date: Date,
  tariff: Tariff,
) {
  require is_accounted_for(earlier), follows(account_after(earlier), entry, hotel, date, tariff)
  claim is_accounted_for(earlier + [entry])
}

proof fn reversal_leaves_nothing(records: [Record]) {
  claim (records + reversal_of(records)).sum(record => record.gross) == 0
  claim (records + reversal_of(records)).sum(record => record.vat) == 0
}
