// What remains of a sale on each date, category and rate, after any changes. It has only proofs.
import time { Date }
import ./accounts {
  Account, are_separate, sends_out_due_pieces, leaving_out_changes_no_total, records_due,
  reversal_of, settles,
}
import ./credits { Heading, gross_under, heading_of, is_credit, vat_under }
import ./history {
  Sale, account_after, all_follow, carries_on, entries_in, entries_of, every_cent_goes_out_once,
  follows, posted_price,
}
import ./nights { Entry, Night }
import ./packages { Package }
import ./postings { Change, Item }
import ./records { Piece, Record, records_for, vat_on }
import ./tariff { Tariff }
import ./terms { Hotel, Rate, Rates }

pub spec fn is_taxed_right(records: [Record]) -> Bool {
  every heading: Heading {
    gross = gross_under(records, heading)
    gross >= 0 and vat_under(records, heading) == vat_on(gross, heading.rate)
  }
}

pub spec fn leaves_nothing(records: [Record]) -> Bool {
  every heading: Heading {
    gross_under(records, heading) == 0 and vat_under(records, heading) == 0
  }
}

// What the controllers have had of one sale, after any number of nights that `Audit.close` made one
// after another. Each night may have had other rates and prices.
pub proof fn every_piece_keeps_its_vat(journal: [Night], tariffs: [Tariff], sale: Sale) {
  require tariffs.size == journal.size
  require every i, night in journal { carries_on(journal[..i], night, sale, tariffs[i]) }
  require every i in 1..journal.size { journal[i - 1].date < journal[i].date }

  spec entries = entries_of(journal, sale)
  spec sent = entries.flat_map(entry => entry.records)
  claim if account_after(entries) is some(account) and account.is_canceled { leaves_nothing(sent) }
  claim if account_after(entries) is some(account) and account.item is :package(_) {
    is_taxed_right(sent) and if posted_price(entries) == 0 { leaves_nothing(sent) }
  }

  every_cent_goes_out_once(journal, tariffs, sale)
  journal_is_sound(journal, tariffs, sale)
  if account_after(entries) is some(account) {
    reversal_clears_each_heading(account.exported)
    if account.item is :package(_) {
      no_heading_exceeds_the_total(account.exported)
      prove account.pending.sum(piece => piece.gross) >= 0
    }
  }
}

// What holds of a package on any night up to `date`. A waiting piece can't join an exported one.
spec fn is_sound(exported: [Record], waiting: [Piece], date: Date) -> Bool {
  is_taxed_right(exported) and are_separate(waiting) and every record in exported {
    record.night <= date and every piece in waiting { record.night < piece.night }
  }
}

spec fn is_sound_if_package(known: Account?, date: Date) -> Bool {
  if known is some(account) and account.item is :package(_) {
    is_sound(account.exported, account.pending, date)
  }
}

proof fn journal_is_sound(journal: [Night], tariffs: [Tariff], sale: Sale) {
  require tariffs.size == journal.size
  require every i, night in journal { carries_on(journal[..i], night, sale, tariffs[i]) }
  require every i in 1..journal.size { journal[i - 1].date < journal[i].date }
  claim if journal.last() is some(latest) {
    is_sound_if_package(account_after(entries_of(journal, sale)), latest.date)
  }

  if journal.last() is some(latest) {
    count = journal.size - 1
    journal_is_sound(journal[..count], tariffs[..count], sale)
    known = account_after(entries_of(journal[..count], sale))
    night_is_sound(known, entries_in(latest.sheets, sale), sale.0, latest.date, tariffs[count])
  }
}

proof fn night_is_sound(
  known: Account?,
  tonight: [Entry],
  hotel: Hotel,
  date: Date,
  tariff: Tariff,
) {
  require is_sound_if_package(known, date), all_follow(known, tonight, hotel, date, tariff)
  require if known is some(account) and account.item is :package(_) {
    every record in account.exported { record.night < date }
  }

  claim is_sound_if_package(account_after(tonight) else known, date)

  if tonight.last() is some(entry) {
    above = tonight[..tonight.size - 1]
    night_is_sound(known, above, hotel, date, tariff)
    entry_is_sound(account_after(above) else known, entry, hotel, date, tariff)
  }
}

proof fn entry_is_sound(known: Account?, entry: Entry, hotel: Hotel, date: Date, tariff: Tariff) {
  require is_sound_if_package(known, date), follows(known, entry, hotel, date, tariff)
  require if entry.event is :change(_, _)
      and known is some(account)
      and account.item is :package(_) {
    every record in account.exported { record.night < date }
  }

  claim is_sound_if_package(entry.account, date)

  if tariff.rates.on(hotel, date) is some(rates) and entry.account.item is :package(package) {
    waiting = entry.account.pending
    match (entry.event, known) {
      (:sale, _) => sale_is_sound(package, [], entry.records, waiting, date, hotel, rates, tariff)
      (:later_night, some(account)) => export_is_sound(
        account.item, account.exported, account.pending, entry.records, waiting, date, rates,
      )
      (:change(change, _), some(account)) => change_is_sound(
        change, account.exported, entry.records, waiting, date, hotel, rates, tariff,
      )
      else => {}
    }
  }
}

proof fn change_is_sound(
  change: Change,
  exported: [Record],
  records: [Record],
  waiting: [Piece],
  night: Date,
  hotel: Hotel,
  rates: Rates,
  tariff: Tariff,
) {
  require is_taxed_right(exported), every record in exported { record.night < night }
  require settles(change, exported, records, waiting, night, hotel, rates, tariff)
  claim is_sound(exported + records, waiting, night)

  balance = change.price() - exported.sum(record => record.gross)
  if change is :nights_left(rest) {
    package = Package { ..rest, price: balance }
    sale_is_sound(package, exported, records, waiting, night, hotel, rates, tariff)
  } else if balance > 0 {
    fee = Piece { night, category: :room, gross: balance }
    due_pieces_are_taxed_right(exported, [fee], night, rates)
  } else if balance < 0 {
    credit_is_sound(exported, records, -balance.units, night)
  }
}

proof fn sale_is_sound(
  package: Package,
  exported: [Record],
  records: [Record],
  waiting: [Piece],
  night: Date,
  hotel: Hotel,
  rates: Rates,
  tariff: Tariff,
) {
  require is_taxed_right(exported), every record in exported { record.night < night }
  require Account.open(night, :package(package), hotel, tariff) returns opened
    and sends_out_due_pieces(opened.item, opened.pending, records, waiting, night, rates)
  claim is_sound(exported + records, waiting, night)

  pieces = Account.open(night, :package(package), hotel, tariff).pending
  export_is_sound(:package(package), exported, pieces, records, waiting, night, rates)
}

proof fn credit_is_sound(exported: [Record], refunds: [Record], cents: Int, date: Date) {
  require is_sound(exported, [], date), is_credit(refunds, exported, cents)
  claim is_sound(exported + refunds, [], date)
}

proof fn export_is_sound(
  item: Item,
  exported: [Record],
  pieces: [Piece],
  records: [Record],
  waiting: [Piece],
  date: Date,
  rates: Rates,
) {
  require is_sound(exported, pieces, date),
    sends_out_due_pieces(item, pieces, records, waiting, date, rates)
  claim is_sound(exported + records, waiting, date)

  due_pieces_are_taxed_right(exported, pieces, date, rates)
  leaving_out_changes_no_total(records_due(pieces, date, rates), item)
}

proof fn due_pieces_are_taxed_right(exported: [Record], pieces: [Piece], date: Date, rates: Rates) {
  require is_sound(exported, pieces, date)
  claim is_taxed_right(exported + records_due(pieces, date, rates))
  claim every record in records_due(pieces, date, rates) {
    record.night <= date and any piece in pieces {
      piece.night == record.night and piece.category == record.category
    }
  }

  if pieces.last() is some(piece) {
    earlier = pieces[..pieces.size - 1]
    due_pieces_are_taxed_right(exported, earlier, date, rates)
    new_piece_is_taxed_right(
      exported + records_due(earlier, date, rates),
      piece,
      rates.of(piece.category),
    )
  }
}

proof fn new_piece_is_taxed_right(exported: [Record], piece: Piece, rate: Rate) {
  require is_taxed_right(exported), piece.gross >= 0
  require every record in exported {
    record.night != piece.night or record.category != piece.category
  }

  claim is_taxed_right(exported + records_for(piece, rate))

  own = Heading { night: piece.night, category: piece.category, rate }
  none_is_under(exported, own)
  all_are_under(records_for(piece, rate), own)
}

proof fn none_is_under(records: [Record], heading: Heading) {
  require every record in records { heading_of(record) != heading }
  claim gross_under(records, heading) == 0 and vat_under(records, heading) == 0
}

proof fn all_are_under(records: [Record], heading: Heading) {
  require every record in records { heading_of(record) == heading }
  claim gross_under(records, heading) == records.sum(record => record.gross).units
  claim vat_under(records, heading) == records.sum(record => record.vat).units
  claim every other: Heading {
    other == heading or gross_under(records, other) == 0 and vat_under(records, other) == 0
  }
}

proof fn reversal_clears_each_heading(records: [Record]) {
  claim leaves_nothing(records + reversal_of(records))
}

proof fn no_heading_exceeds_the_total(records: [Record]) {
  require every heading: Heading { gross_under(records, heading) >= 0 }
  claim records.sum(record => record.gross) >= 0
  claim every heading: Heading {
    gross_under(records, heading) <= records.sum(record => record.gross).units
  }

  decreases records.size

  if records.first() is some(first) {
    set_aside(records, heading_of(first))
    no_heading_exceeds_the_total(records.filter(record => heading_of(record) != heading_of(first)))
  }
}

proof fn set_aside(records: [Record], heading: Heading) {
  spec rest = records.filter(record => heading_of(record) != heading)
  claim records.sum(record => record.gross).units
    == rest.sum(record => record.gross).units + gross_under(records, heading)
  claim every other: Heading {
    gross_under(rest, other) == if other == heading { 0 } else { gross_under(records, other) }
  }
}
