// What holds while `Audit.close` is partway through a night.
part of audit

// There's a sheet for just the hotels that have rates tonight, with those rates.
spec fn has_rates(sheets: Map<Hotel, Sheet>, date: Date, tariff: Tariff) -> Bool {
  every hotel: Hotel {
    match sheets.get(hotel) {
      some(sheet) => sheet.hotel == hotel and tariff.rates.on(hotel, date) == sheet.rates
      none => tariff.rates.on(hotel, date) is none
    }
  }
}

spec fn entries_so_far(sheets: Map<Hotel, Sheet>, sale: Sale) -> [Entry] {
  sheet = sheets.get(sale.0) else return []
  entries_on(sheet, sale)
}

// The entries so far follow from the nights recalled, and `known` has the accounts as those entries
// left them. `opening` has the accounts that the night began with.
spec fn is_in_step(
  sheets: Map<Hotel, Sheet>,
  known: Map<Sale, Account>,
  opening: Map<Sale, Account>,
  recalled: [Night],
  date: Date,
  tariff: Tariff,
) -> Bool {
  every sale: Sale {
    tonight = entries_so_far(sheets, sale)
    all_follow(account_after(entries_of(recalled, sale)), tonight, sale.0, date, tariff)
      and known.get(sale) == (account_after(tonight) else opening.get(sale))
  }
}

// Adding an entry that follows, and keeping its account, disturbs no other sale.
proof fn stays_in_step(
  sheets: Map<Hotel, Sheet>,
  known: Map<Sale, Account>,
  next_sheets: Map<Hotel, Sheet>,
  next_known: Map<Sale, Account>,
  hotel: Hotel,
  entry: Entry,
  opening: Map<Sale, Account>,
  recalled: [Night],
  date: Date,
  tariff: Tariff,
) {
  spec sale = (hotel, entry.reference)

  require is_in_step(sheets, known, opening, recalled, date, tariff)
  require sheets.get(hotel) is some(sheet)
    and next_sheets.get(hotel) is some(next)
    and sheet.hotel == hotel
    and next.hotel == hotel
    and next.entries == sheet.entries + [entry]
  require every other: Hotel {
    other == hotel or next_sheets.get(other) == sheets.get(other)
  }

  require next_known.get(sale) == entry.account
  require every other: Sale { other == sale or next_known.get(other) == known.get(other) }
  require if entry.event is :change(_, _) { entries_so_far(sheets, sale).is_empty() }
  require follows(
    account_after(entries_so_far(sheets, sale)) else account_after(entries_of(recalled, sale)),
    entry,
    hotel,
    date,
    tariff,
  )

  claim is_in_step(next_sheets, next_known, opening, recalled, date, tariff)
  claim every other: Sale {
    other == sale or entries_so_far(next_sheets, other) == entries_so_far(sheets, other)
  }
}

proof fn one_sheet_has_all(sheets: Map<Hotel, Sheet>, sale: Sale) {
  require every hotel, sheet in sheets { sheet.hotel == hotel }
  claim entries_in(sheets.values(), sale) == entries_so_far(sheets, sale)

  prove every n in 0..=sheets.size {
    entries_in(sheets.values()[..n], sale)
      == if sheets.keys()[..n].has(sale.0) { entries_so_far(sheets, sale) } else { [] }
  }
}
