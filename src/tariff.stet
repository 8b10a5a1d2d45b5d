// The VAT rates and list prices that each hotel has on each night.
import csv
import time { Date }
import ./packages { ListPrice }
import ./rows { BadRow, each_row }
import ./terms { Category, Hotel, Rate, Rates }

// A hotel has no price for what it doesn't offer in packages.
pub data Prices { room: ListPrice?, meal: ListPrice?, spa: ListPrice? }

pub fn Prices.of(self, category: Category) -> ListPrice? {
  claim result == [@room, @meal, @spa][Int(category)]

  match category {
    :room => @room
    :meal => @meal
    :spa => @spa
  }
}

data Period<T> { start: Date, value: T }

// Values that hold for a hotel from one night until a later one replaces them.
pub type Schedule<T> { periods: Map<Hotel, List<Period<T>>> = Map() }

pub data Tariff { rates: Schedule<Rates>, prices: Schedule<Prices> }

// The hotels that are in only one of the rates and the prices.
pub data Unmatched { without_rates: List<Hotel>, without_prices: List<Hotel> }

// Both have to name the same hotels, since a mistyped code would otherwise pass for another
// hotel's, and leave the real one with its old row.
pub fn Tariff.new(take rates: Schedule<Rates>, take prices: Schedule<Prices>) -> Tariff {
  claim if succeeds {
    every hotel: Hotel {
      result.rates.hotels().has(hotel) == result.prices.hotels().has(hotel)
    }
  }

  without_rates = prices.hotels_not_in(rates)
  without_prices = rates.hotels_not_in(prices)
  if without_rates.is_empty() and without_prices.is_empty() { return Tariff { rates, prices } }
  fail Unmatched { without_rates, without_prices }
}

pub fn Schedule.add(edit self, hotel: Hotel, start: Date, take value: T) {
  edit periods = @periods.get_or_insert(hotel, [])
  if periods.any(period => period.start == start) {
    fail BadRow { reason: "{hotel} already has a row from {start}" }
  }

  periods.push(Period { start, value })
}

pub fn Schedule.on<T: Copy>(self, hotel: Hotel, night: Date) -> T? {
  // It's the hotel's latest row that has begun, in whatever order the rows came.
  spec rows = @periods.get(hotel) else []
  claim (result is none) == every row in rows { row.start > night }
  claim if result is some(value) {
    any latest in rows {
      identical(latest.value, value)
        and latest.start <= night
        and every row in rows { row.start <= latest.start or row.start > night }
    }
  }

  in_force(try @periods.get(hotel), night)?.value
}

pub fn Schedule.hotels(self) -> List<Hotel> {
  claim every hotel: Hotel { result.has(hotel) == @periods.has(hotel) }

  @periods.keys().sorted()
}

// The hotels that have a row here, of any date, and none in `other`.
fn Schedule.hotels_not_in<T, U>(self, other: Schedule<U>) -> List<Hotel> {
  claim every hotel: Hotel {
    result.has(hotel) == (@hotels().has(hotel) and not other.hotels().has(hotel))
  }

  @hotels().filter(hotel => not other.periods.has(hotel))
}

fn in_force<T: Copy>(periods: [Period<T>], night: Date) -> Period<T>? {
  periods.filter(period => period.start <= night).max_by(period => period.start)
}

// The two files' columns have different names, so that neither file can be taken for the other.
const rate_columns: [Str] = ["room_vat", "meal_vat", "spa_vat"]
const price_columns: [Str] = ["room", "meal", "spa"]

// A spreadsheet may save 6% as 0.06. `Rate` itself has to allow that, since older books may have
// it.
type GivenRate = Rate where it == 0 or it >= 1, "must be 0 or at least 1, as in 6 for 6%"

data RateRow is csv.Csv {
  hotel: Hotel,
  since: Date,
  room_vat: GivenRate,
  meal_vat: GivenRate,
  spa_vat: GivenRate,
}

data PriceRow is csv.Csv {
  hotel: Hotel,
  since: Date,
  room: ListPrice?,
  meal: ListPrice?,
  spa: ListPrice?,
}

pub fn read_rates(text: Str) -> Schedule<Rates> {
  var rates = Schedule<Rates> {}
  each_row<RateRow>(text, rate_columns, row => {
    rates.add(row.hotel, row.since, Rates {
      room: row.room_vat,
      meal: row.meal_vat,
      spa: row.spa_vat,
    })
  })

  rates
}

pub fn read_prices(text: Str) -> Schedule<Prices> {
  var prices = Schedule<Prices> {}
  each_row<PriceRow>(text, price_columns, row => {
    prices.add(row.hotel, row.since, Prices { room: row.room, meal: row.meal, spa: row.spa })
  })

  prices
}
