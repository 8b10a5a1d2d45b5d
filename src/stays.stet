// Works out a stay's parts at list prices, by which its package's price is then divided.
import time { Date, date_of_epoch_day, epoch_day }
import ./packages { Package, Part }
import ./tariff { Tariff }
import ./terms { Category, Hotel }

pub type Unpriced = no_list_price(Category, Date) | past_last_date

// What a package includes on each night of its stay, at that night's list prices.
pub spec fn included_parts(
  package: Package,
  first_night: Date,
  hotel: Hotel,
  tariff: Tariff,
) -> [Part] {
  range_list(0, package.nights).flat_map(
    index => Category.all.flat_map(
      category => included_part(package, first_night, index, category, hotel, tariff)
    )
  )
}

pub spec fn included_part(
  package: Package,
  first_night: Date,
  index: Size,
  category: Category,
  hotel: Hotel,
  tariff: Tariff,
) -> [Part] {
  night = date_of_epoch_day(epoch_day(first_night) + index)
  count = package.count_on(index, category)
  list_price = tariff.prices.on(hotel, night)?.of(category) else return []
  if count == 0 { [] } else { [Part { night, category, count, list_price }] }
}

// Each night of the stay has a date, and a list price for all that it includes.
pub spec fn is_priced(package: Package, first_night: Date, hotel: Hotel, tariff: Tariff) -> Bool {
  every index in 0..package.nights {
    first_night.plus_days(index) is some(night) and every category in Category.all {
      package.count_on(index, category) == 0
        or tariff.prices.on(hotel, night)?.of(category) is not none
    }
  }
}

spec fn are_distinct(parts: [Part]) -> Bool {
  every i, part in parts {
    every j in 0..i {
      parts[j].night != part.night or parts[j].category != part.category
    }
  }
}

pub fn parts_of(package: Package, first_night: Date, hotel: Hotel, tariff: Tariff) -> List<Part> {
  claim succeeds == is_priced(package, first_night, hotel, tariff)
  claim if succeeds {
    result == included_parts(package, first_night, hotel, tariff)
  }

  claim if succeeds {
    every part in result {
      index = epoch_day(part.night) - epoch_day(first_night)
      0 <= index < package.nights and package.count_on(index, part.category) > 0
    }
  }

  claim if succeeds { are_distinct(result) }
  claim if succeeds {
    1 <= result.size <= 3 * package.nights and result[0].count > 0
  }

  claim never panics
  claim terminates

  var parts = List<Part>()
  for index in 0..package.nights {
    invariant are_distinct(parts)
    invariant index <= parts.size <= 3 * index and every part in parts { part.count > 0 }
    invariant every part in parts { epoch_day(part.night) < epoch_day(first_night) + index }
    invariant parts == range_list(0, index).flat_map(
      done => Category.all.flat_map(
        category => included_part(package, first_night, done, category, hotel, tariff)
      )
    )
    invariant every done in 0..index {
      first_night.plus_days(done) is some(date) and every category in Category.all {
        package.count_on(done, category) == 0
          or tariff.prices.on(hotel, date)?.of(category) is not none
      }
    }

    night = first_night.plus_days(index) else fail Unpriced.past_last_date
    prices = tariff.prices.on(hotel, night)
    spec earlier = parts
    for i, category in Category.all {
      invariant parts
        == earlier + Category.all[..i].flat_map(
          done => included_part(package, first_night, index, done, hotel, tariff)
        )
      invariant are_distinct(parts)
      invariant index + min(i, 1) <= parts.size <= 3 * index + i
        and every part in parts { part.count > 0 }
      invariant every part in parts {
        epoch_day(part.night) < epoch_day(night) or part.night == night and Int(part.category) < i
      }

      invariant every done in Category.all[..i] {
        package.count_on(index, done) == 0 or prices?.of(done) is not none
      }

      count = package.count_on(index, category)
      if count == 0 { continue }
      list_price = prices?.of(category) else fail Unpriced.no_list_price(category, night)
      parts.push(Part { night, category, count, list_price })
    }
  }

  parts
}
