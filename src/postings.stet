// What the front desks posted on one night.
import csv
import time { Date }
import ./packages { Count, Nights, Package, PackagePrice, max_nights }
import ./records { field_limit }
import ./revenue_file { max_details }
import ./rows { BadRow, each_row }
import ./terms { Amount, Category, Euros, Hotel, Reference }

pub type Item = single(Category, Amount) | package(Package)

pub fn Item.price(self) -> Amount {
  match self {
    :single(_, amount) => amount
    :package(package) => package.price
  }
}

// Either way, the price is for the whole stay. The rest of the package describes the nights left.
pub type Change = nights_left(Package) | no_nights_left(PackagePrice)

pub fn Change.price(self) -> PackagePrice {
  match self {
    :nights_left(package) => package.price
    :no_nights_left(price) => price
  }
}

pub type Action = sell(Item) | cancel | change(Change)

// A cancellation or a change has the reference of its sale.
pub data Posting { hotel: Hotel, reference: Reference, action: Action }

type Kind = room | meal | spa | package | cancel | change

data Row is csv.Csv {
  night: Date,
  hotel: Hotel,
  reference: Reference,
  kind: Kind,
  amount: Amount?,
  nights: Int?,
  rooms: Count?,
  meals: Count?,
  spa_visits: Count?,
}

// What a file's records can add up to. One posting can make thousands of them, so a night with more
// is refused here, before they fill the memory.
const file_capacity: Euros = field_limit * max_details

pub fn read_postings(text: Str, night: Date) -> List<Posting> {
  var postings = List<Posting>(), volumes = Map<Hotel, Euros>()
  each_row<Row>(text, ["amount"], row => {
    if row.night != night {
      fail BadRow { reason: "the posting is for {row.night}, not {night}" }
    }

    postings.push(Posting { hotel: row.hotel, reference: row.reference, action: row.action() })
    edit volume = volumes.get_or_insert(row.hotel, 0)
    if row.amount is some(amount) { volume += amount.abs() }
    if volume > file_capacity {
      fail BadRow { reason: "{row.hotel}'s sales and refunds come to more than a file can hold" }
    }
  })

  postings
}

// Each kind's function says all that the kind allows.
fn Row.action(self) -> Action {
  match @kind {
    :room => @charge(:room)
    :meal => @charge(:meal)
    :spa => @charge(:spa)
    :package => @package()
    :cancel => @cancellation()
    :change => @change()
  }
}

fn Row.charge(self, category: Category) -> Action {
  @check_no_counts()
  :sell(:single(category, @required_amount()))
}

fn Row.package(self) -> Action {
  @check_ranges(fewest_nights: 1)
  price = @package_price()
  nights = @nights else fail BadRow { reason: "a package needs its number of nights" }
  :sell(:package(@stay(price, nights)))
}

fn Row.cancellation(self) -> Action {
  @check_no_counts()
  if @amount is not none {
    fail BadRow { reason: "a cancellation undoes the whole sale, so it takes no amount" }
  }

  :cancel
}

fn Row.change(self) -> Action {
  if @nights == 0 {
    if [@rooms, @meals, @spa_visits].any(count => count is not none and count != 0) {
      fail BadRow { reason: "a change with no nights left has no rooms, meals or spa visits" }
    }

    return :change(:no_nights_left(@package_price()))
  }

  @check_ranges(fewest_nights: 0)
  nights = @nights else fail BadRow { reason: "a change needs its number of nights left" }
  :change(:nights_left(@stay(@package_price(), nights)))
}

// These limits depend on the kind, so the columns' types can't have them.
fn Row.check_ranges(self, fewest_nights: Int) {
  if @nights is some(nights) and not (fewest_nights <= nights <= max_nights) {
    fail BadRow { reason: "nights: must be {fewest_nights} to {max_nights}" }
  }

  if @rooms == 0 { fail BadRow { reason: "rooms: must be at least 1" } }
}

fn Row.check_no_counts(self) {
  if [@nights, @rooms, @meals, @spa_visits].all(count => count is none) { return }

  // A count that even a package couldn't have gets a package's refusal.
  @check_ranges(fewest_nights: 1)
  fail BadRow { reason: "only a package has nights, rooms, meals or spa visits" }
}

fn Row.required_amount(self) -> Amount {
  @amount else fail BadRow { reason: "the amount is missing" }
}

fn Row.package_price(self) -> PackagePrice {
  PackagePrice.of(@required_amount())
    else fail BadRow { reason: "a package's price can't be negative" }
}

fn Row.stay(self, price: PackagePrice, nights: Nights) -> Package {
  Package {
    price,
    nights,
    rooms: @rooms else 1,
    meals: @meals else 0,
    spa_visits: @spa_visits else 0,
  }
}
