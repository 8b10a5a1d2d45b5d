// The night audit, which turns a night's postings and the stays in progress into its records.
part audit_proofs

import time { Date }
import ./acceptance { can_close, can_post, is_valid, status_after, status_of }
import ./accounts { Account }
import ./history {
  Sale, account_after, all_follow, carries_on, entries_in, entries_of, entries_on, follows,
  has_postings, is_due, leaves_out_zeros,
}
import ./nights { Entry, Night, Sheet }
import ./postings { Posting }
import ./stays { Unpriced }
import ./tariff { Tariff }
import ./terms { Hotel, Rates, Reference }

pub data Refused { hotel: Hotel, reference: Reference, reason: Reason }

pub type Reason =
  | no_rates
  | already_sold(Date)
  | never_sold
  | nothing_to_change
  | stay(Unpriced)
  | account(accounts.Refusal)

pub Refused is Shown {
  fn text(self) -> Text {
    reason: Text = match @reason {
      :no_rates => "the hotel has no VAT rates for this night"
      :already_sold(night) => "the reference was already used on {night}"
      :never_sold => "there's no such sale to cancel"
      :nothing_to_change => "there's no such sale to change"
      :stay(:no_list_price(category, night)) => "there's no {category.name} price for {night}"
      :stay(:past_last_date) => "the stay runs past the year 9999"
      :account(:already_canceled) => "the sale was already canceled"
      :account(:not_a_package) => "only a package can be changed"
      :account(:sold_tonight) => "a package can't be changed on the night it's sold"
      :account(:changed_tonight) => "the package was already changed tonight"
      :account(:price_too_low(lowest)) => "with nights left, the lowest price allowed is {lowest}"
    }

    "{@hotel} {@reference}: {reason}"
  }
}

// It keeps only the accounts that tonight needs, so its memory doesn't grow with the history.
pub type Audit {
  pub readonly date: Date,
  pub readonly postings: List<Posting>,
  pub readonly recalled: ProofOnly<List<Night>> = proof_only([]),
  mentioned: Set<Sale>,
  accounts: Map<Sale, Account> = Map(),
}
  // It has the latest account of each sale that's posted to tonight or has pieces waiting.
  claim every posting in @postings { @mentioned.has((posting.hotel, posting.reference)) }
  claim every sale: Sale {
    @accounts.get(sale) == account_to_keep(entries_of(@recalled, sale), @mentioned.has(sale))
  }

spec fn account_to_keep(entries: [Entry], is_mentioned: Bool) -> Account? {
  account = try account_after(entries)
  if is_mentioned or account.pending.size > 0 { account } else { none }
}

pub fn Audit.new(date: Date, take postings: List<Posting>) -> Audit {
  claim result.date == date and result.postings == postings and result.recalled.is_empty()

  mentioned = Set.of(postings.map(posting => (posting.hotel, posting.reference)))
  Audit { date, postings, mentioned }
}

// Call this with every earlier night, oldest first.
pub fn Audit.recall(edit self, earlier: Night) {
  claim @recalled == old @recalled + [earlier]
  claim @date == old @date and @postings == old @postings

  for i, sheet in earlier.sheets {
    invariant every sale: Sale {
      seen = entries_of(@recalled, sale) + entries_in(earlier.sheets[..i], sale)
      @accounts.get(sale) == account_to_keep(seen, @mentioned.has(sale))
    }

    for j, entry in sheet.entries {
      invariant every sale: Sale {
        seen = entries_of(@recalled, sale)
          + entries_in(earlier.sheets[..i], sale)
          + sheet.entries[..j].filter(each => (sheet.hotel, each.reference) == sale)
        @accounts.get(sale) == account_to_keep(seen, @mentioned.has(sale))
      }

      key = (sheet.hotel, entry.reference)
      if @mentioned.has(key) or not entry.account.pending.is_empty() {
        @accounts[key] = entry.account
      } else {
        _ = @accounts.swap_remove(key)
      }
    }
  }

  @recalled = proof_only(@recalled + [earlier])
}

pub fn Audit.close(take self, tariff: Tariff) -> Night {
  claim succeeds == can_close(@recalled, @postings, @date, tariff)
  claim if succeeds { result.date == @date }

  // Every piece that's due goes out, and nothing goes out or is reversed a second time.
  claim if succeeds {
    every sale: Sale { carries_on(@recalled, result, sale, tariff) }
  }

  claim if succeeds {
    every sheet in result.sheets { sheet.entries.all(leaves_out_zeros) }
  }

  // Each hotel that has rates has one sheet, with an entry for each of its postings, in order.
  claim if succeeds {
    every hotel: Hotel {
      result.sheets.any(sheet => sheet.hotel == hotel)
        == (tariff.rates.on(hotel, @date) is not none)
    }
  }

  claim if succeeds {
    every i, sheet in result.sheets {
      tariff.rates.on(sheet.hotel, @date) == sheet.rates
        and has_postings(sheet, @postings)
        and every earlier in result.sheets[..i] { earlier.hotel != sheet.hotel }
    }
  }

  spec opening = @accounts
  var sheets = blank_sheets(@date, tariff)

  // Postings come first, so that a cancellation or a change drops tonight's pieces too.
  for i, posting in @postings {
    invariant every done in 0..i {
      is_valid(@recalled, @postings[..done], @postings[done], @date, tariff)
    }

    invariant every sale in @mentioned {
      status_of(@accounts.get(sale), @date) == status_after(@recalled, @postings[..i], sale, @date)
    }

    invariant every sale: Sale {
      if status_of(@accounts.get(sale), @date) is :changeable(_) {
        entries_so_far(sheets, sale).is_empty()
      }
    }

    invariant every _, each in sheets { has_postings(each, @postings[..i]) }
    invariant every _, each in sheets { each.entries.all(leaves_out_zeros) }
    invariant has_rates(sheets, @date, tariff)
    invariant is_in_step(sheets, @accounts, opening, @recalled, @date, tariff)

    spec before = (sheets, @accounts)
    Posting { hotel, reference, .. } = posting
    prove is_valid(@recalled, @postings[..i], posting, @date, tariff)
      == (sheets.has(hotel)
        and can_post(status_of(@accounts.get((hotel, reference)), @date), posting, @date, tariff))
    edit sheet = sheets.get(hotel) else fail Refused { hotel, reference, reason: :no_rates }
    entry = post(edit @accounts, posting, @date, sheet.rates, tariff) catch e {
      reason: Reason = match e {
        Reason(reason) => reason
        Unpriced(unpriced) => :stay(unpriced)
        accounts.Refusal(refusal) => :account(refusal)
      }

      fail Refused { hotel, reference, reason }
    }

    spec added = entry
    sheet.entries.push(entry)
    proof stays_in_step(
      before.0, before.1, sheets, @accounts, hotel, added, opening, @recalled, @date, tariff,
    )
  }

  sales = @accounts.keys().sorted()
  for i, key in sales {
    invariant every _, each in sheets { has_postings(each, @postings) }
    invariant every _, each in sheets { each.entries.all(leaves_out_zeros) }
    invariant has_rates(sheets, @date, tariff)
    invariant is_in_step(sheets, @accounts, opening, @recalled, @date, tariff)
    invariant every sale: Sale {
      if is_due(@accounts.get(sale), @date) { sales[i..].has(sale) }
    }

    spec before = (sheets, @accounts)
    (hotel, reference) = key
    edit account = @accounts.get(key) else panic("the key is from this map")
    if not account.pending.any(piece => piece.night <= @date) { continue }
    edit sheet = sheets.get(hotel) else fail Refused { hotel, reference, reason: :no_rates }
    records = account.export_due(@date, sheet.rates)
    entry = Entry { reference, event: :later_night, account, records }
    spec added = entry
    sheet.entries.push(entry)
    proof stays_in_step(
      before.0, before.1, sheets, @accounts, hotel, added, opening, @recalled, @date, tariff,
    )
  }

  prove every sale: Sale {
    entries_in(sheets.values(), sale) == entries_so_far(sheets, sale)
  } by {
    one_sheet_has_all(sheets, sale)
  }

  Night { date: @date, sheets: sheets.values() }
}

fn blank_sheets(date: Date, tariff: Tariff) -> Map<Hotel, Sheet> {
  claim has_rates(result, date, tariff)
  claim every _, sheet in result { sheet.entries.is_empty() }

  var sheets = Map<Hotel, Sheet>()
  hotels = tariff.rates.hotels()
  for i, hotel in hotels {
    invariant every each, sheet in sheets {
      sheet.hotel == each
        and sheet.entries.is_empty()
        and tariff.rates.on(each, date) == sheet.rates
    }

    invariant every each in hotels[..i] { sheets.has(each) or tariff.rates.on(each, date) is none }

    if tariff.rates.on(hotel, date) is some(rates) { sheets[hotel] = Sheet { hotel, rates } }
  }

  sheets
}

fn post(
  edit known: Map<Sale, Account>,
  posting: Posting,
  date: Date,
  rates: Rates,
  tariff: Tariff,
) -> Entry {
  spec sale = (posting.hotel, posting.reference)
  claim succeeds == can_post(status_of((old known).get(sale), date), posting, date, tariff)
  claim if succeeds and tariff.rates.on(posting.hotel, date) == rates {
    follows((old known).get(sale), result, posting.hotel, date, tariff)
  }

  claim if succeeds { result.posting(posting.hotel) == posting }
  claim if succeeds { leaves_out_zeros(result) }
  claim if succeeds { known.get(sale) == result.account }
  claim if succeeds { not result.account.is_changeable(date) }
  claim every other: Sale { other == sale or known.get(other) == (old known).get(other) }

  Posting { hotel, reference, action } = posting
  key = (hotel, reference)
  match action {
    :sell(item) => {
      if known.get(key) is some(earlier) { fail Reason.already_sold(earlier.sold_on) }
      var account = Account.open(date, item, hotel, tariff)
      records = account.export_due(date, rates)
      known[key] = account
      Entry { reference, event: :sale, account, records }
    }
    :cancel => {
      edit account = known.get(key) else fail Reason.never_sold
      records = account.cancel()
      Entry { reference, event: :cancellation, account, records }
    }
    :change(change) => {
      edit account = known.get(key) else fail Reason.nothing_to_change
      earlier_price = account.price()
      records = account.change(date, change, hotel, rates, tariff)
      Entry { reference, event: :change(Box.of(change), earlier_price), account, records }
    }
  }
}
