// Divides a package's price among its nights and tax categories.
import time { Date }
import ./records { Piece }
import ./terms { Amount, Category, Euros }

pub const max_nights = 999

pub type Nights = Int where 1 <= it <= max_nights
pub type Count = Int where 0 <= it <= 99_999
pub type Rooms = Count where it >= 1
pub type PackagePrice = Amount where it >= 0

// What one room night, meal or spa visit costs by itself, with VAT included.
pub type ListPrice = Euros where 0.01 <= it <= 999_999.99

// The rooms are for every night, but the meals and spa visits are for the whole stay.
pub data Package {
  price: PackagePrice,
  nights: Nights,
  rooms: Rooms,
  meals: Count,
  spa_visits: Count,
}

// What a package includes of one category on one night.
pub data Part { night: Date, category: Category, count: Count, list_price: ListPrice }

// How many of a category fall on the night that's `index` nights after the first.
pub fn Package.count_on(self, index: Size, category: Category) -> Count {
  match category {
    :room => @rooms
    :meal => spread(@meals, @nights, index)
    :spa => spread(@spa_visits, @nights, index)
  }
}

// A stay has its rooms on every night, and each meal and spa visit on just one. No night has more
// than an earlier one, or two fewer.
pub proof fn stay_includes_what_was_sold(package: Package) {
  spec indexes = range_list(0, package.nights)
  claim every index in 0..package.nights { package.count_on(index, :room) == package.rooms }
  claim indexes.sum(index => package.count_on(index, :meal)) == package.meals
  claim indexes.sum(index => package.count_on(index, :spa)) == package.spa_visits
  claim every category: Category {
    every later in 0..package.nights {
      every earlier in 0..later {
        0 <= package.count_on(earlier, category) - package.count_on(later, category) <= 1
      }
    }
  }

  spread_adds_up(package.meals, package.nights, package.nights)
  spread_adds_up(package.spa_visits, package.nights, package.nights)
}

proof fn spread_adds_up(count: Count, nights: Nights, done: Size) {
  claim range_list(0, done).sum(index => spread(count, nights, index))
    == done * (count / nights) + min(done, count % nights)
}

// Spreads things evenly over the nights, with any that are left over on the earliest.
fn spread(count: Count, nights: Nights, index: Size) -> Count {
  count / nights + if index < count % nights { 1 } else { 0 }
}

fn Part.value(self) -> Int { @list_price.units * @count }

// Gives each part a share of the price, in proportion to its value at list prices.
pub fn divide(price: PackagePrice, parts: [Part]) -> List<Piece> {
  require parts.any(part => part.count > 0)

  claim result.sum(piece => piece.gross) == price
  claim result.size == parts.size
  claim every i, piece in result {
    piece.night == parts[i].night and piece.category == parts[i].category and piece.gross >= 0
  }

  // No piece is as much as a cent from its exact share, so revenue can't drift to a lower tax rate.
  spec whole = parts.sum(part => part.list_price.units * part.count)
  claim every i, piece in result {
    -whole
      < piece.gross.units * whole - price.units * parts[i].list_price.units * parts[i].count
      < whole
  }

  shares = Euros(price).split_by_weights(parts.map(part => part.value()))
    else panic("some part has a value")
  var pieces = List<Piece>()
  for i, part in parts {
    invariant pieces.size == i and pieces.sum(piece => piece.gross) == shares[..i].sum()

    pieces.push(Piece { night: part.night, category: part.category, gross: shares[i] })
  }

  pieces
}
