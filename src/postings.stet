// What the front desks posted on one night.
import csv
import time { Date }
import ./packages { Count, Nights, Package, PackagePrice, Rooms }
import ./records { field_limit }
import ./revenue_file { max_details }
import ./rows { BadRow, each_row }
import ./terms { Amount, Category, Euros, Hotel, Reference }

pub type Item = single(Category, Amount) | package(Package)

pub fn Item.price(self) -> Amount {
  match self {
    :single(_, amount) => amount
    :package(package) => package.price
  }
}

// Either way, the price is for the whole stay. The rest of the package describes the nights left.
pub type Change = nights_left(Package) | no_nights_left(PackagePrice)

pub fn Change.price(self) -> PackagePrice {
  match self {
    :nights_left(package) => package.price
    :no_nights_left(price) => price
  }
}

pub type Action = sell(Item) | cancel | change(Change)

// A cancellation or a change has the reference of its sale.
pub data Posting { hotel: Hotel, reference: Reference, action: Action }

type Kind = room | meal | spa | package | cancel | change

data Row is csv.Csv {
  night: Date,
  hotel: Hotel,
  reference: Reference,
  kind: Kind,
  amount: Amount?,
  nights: Int?,
  rooms: Count?,
  meals: Count?,
  spa_visits: Count?,
}

// What a file's records can add up to. One posting can make thousands of them, so a night with more
// is refused here, before they fill the memory.
const file_capacity: Euros = field_limit * max_details

pub fn read_postings(text: Str, night: Date) -> List<Posting> {
  var postings = List<Posting>(), volumes = Map<Hotel, Euros>()
  each_row<Row>(text, ["amount"], row => {
    if row.night != night {
      fail BadRow { reason: "the posting is for {row.night}, not {night}" }
    }

    postings.push(Posting { hotel: row.hotel, reference: row.reference, action: row.action() })
    edit volume = volumes.get_or_insert(row.hotel, 0)
    if row.amount is some(amount) { volume += amount.abs() }
    if volume > file_capacity {
      fail BadRow { reason: "{row.hotel}'s sales and refunds come to more than a file can hold" }
    }
  })

  postings
}

fn Row.action(self) -> Action {
  @check_counts()
  match @kind {
    :room => :sell(:single(:room, @required_amount()))
    :meal => :sell(:single(:meal, @required_amount()))
    :spa => :sell(:single(:spa, @required_amount()))
    :package => :sell(:package(@package()))
    :cancel if @amount is none => :cancel
    :cancel => fail BadRow { reason: "a cancellation undoes the whole sale, so it takes no amount" }
    :change if @nights is none => fail BadRow { reason: "a change needs its number of nights left" }
    :change if @nights == 0 => :change(:no_nights_left(@package_price()))
    :change => :change(:nights_left(@package()))
  }
}

// These limits depend on the kind, so the columns' types can't have them.
fn Row.check_counts(self) {
  counts = [@nights, @rooms, @meals, @spa_visits]
  if @kind is :change and @nights == 0 {
    if counts.all(count => count is none or count == 0) { return }
    fail BadRow { reason: "a change with no nights left has no rooms, meals or spa visits" }
  }

  if @nights is some(nights) and Nights.of(nights) is none {
    fail BadRow { reason: "nights: must be {if @kind is :change { 0 } else { 1 }} to 999" }
  }

  if @rooms == 0 { fail BadRow { reason: "rooms: must be at least 1" } }
  if counts.any(count => count is not none) and @kind is not :package | :change {
    fail BadRow { reason: "only a package has nights, rooms, meals or spa visits" }
  }
}

fn Row.required_amount(self) -> Amount {
  @amount else fail BadRow { reason: "the amount is missing" }
}

fn Row.package_price(self) -> PackagePrice {
  PackagePrice.of(@required_amount())
    else fail BadRow { reason: "a package's price can't be negative" }
}

fn Row.package(self) -> Package {
  price = @package_price()
  nights = @nights else fail BadRow { reason: "a package needs its number of nights" }
  Package {
    price,
    nights,
    rooms: @rooms else 1,
    meals: @meals else 0,
    spa_visits: @spa_visits else 0,
  }
}
