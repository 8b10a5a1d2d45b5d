// Which nights the audit has to accept. It's proved to refuse all the others.
import time { Date }
import ./accounts { Account }
import ./history { Sale, account_after, entries_of, is_due }
import ./nights { Night }
import ./postings { Posting }
import ./stays { is_priced }
import ./tariff { Tariff }

// A package is `changeable` unless it was sold or changed tonight. Any other live sale is just
// `sold`.
pub spec type Status = unsold | sold | changeable(cents_so_far: Int) | canceled

// Every posting is valid, and every stay that has a piece due has rates to tax it by.
pub spec fn can_close(earlier: [Night], postings: [Posting], date: Date, tariff: Tariff) -> Bool {
  (every i, posting in postings { is_valid(earlier, postings[..i], posting, date, tariff) })
    and every sale: Sale {
      if is_due(account_after(entries_of(earlier, sale)), date) {
        tariff.rates.on(sale.0, date) is not none
      }
    }
}

// `above` has tonight's postings that come before this one.
pub spec fn is_valid(
  earlier: [Night],
  above: [Posting],
  posting: Posting,
  date: Date,
  tariff: Tariff,
) -> Bool {
  status = status_after(earlier, above, (posting.hotel, posting.reference), date)
  tariff.rates.on(posting.hotel, date) is not none and can_post(status, posting, date, tariff)
}

pub spec fn can_post(status: Status, posting: Posting, date: Date, tariff: Tariff) -> Bool {
  match posting.action {
    :sell(:single(_, _)) => status is :unsold
    :sell(:package(package)) =>
      status is :unsold and is_priced(package, date, posting.hotel, tariff)
    :cancel => status is :sold | :changeable(_)
    :change(:no_nights_left(_)) => status is :changeable(_)
    :change(:nights_left(rest)) => status is :changeable(cents_so_far)
      and rest.price.units >= cents_so_far
      and is_priced(rest, date, posting.hotel, tariff)
  }
}

pub spec fn status_after(earlier: [Night], postings: [Posting], sale: Sale, date: Date) -> Status {
  latest = postings.filter(posting => (posting.hotel, posting.reference) == sale).last()
    else return status_of(account_after(entries_of(earlier, sale)), date)
  if latest.action is :cancel { :canceled } else { :sold }
}

pub spec fn status_of(known: Account?, date: Date) -> Status {
  account = known else return :unsold
  if account.is_canceled { return :canceled }
  if not account.is_changeable(date) { return :sold }
  :changeable(account.exported.sum(record => record.gross).units)
}
