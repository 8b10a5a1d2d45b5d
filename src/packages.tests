import ./samples { january }

fn part(day: Int, category: Category, count: Count, list_price: ListPrice) -> Part {
  Part { night: january(day), category, count, list_price }
}

fn shares(price: PackagePrice, parts: [Part]) -> List<Euros> {
  divide(price, parts).map(piece => Euros(piece.gross))
}

test "a discount is shared in proportion to list prices" {
  parts = [part(8, :room, 1, 100), part(8, :meal, 2, 25), part(9, :room, 1, 150)]
  expect shares(240, parts) == [80, 40, 120]
  expect shares(0, parts) == [0, 0, 0]
}

test "a spare cent goes to the piece that lost most in rounding, and then to the earliest" {
  expect shares(1, [part(8, :room, 1, 10), part(8, :meal, 2, 10)]) == [0.33, 0.67]
  expect shares(100, [8, 9, 10].map(day => part(day, :room, 1, 90))) == [33.34, 33.33, 33.33]
}

test "the largest package can be divided" {
  parts = List.filled(3 * 999, part(8, :room, 99_999, 999_999.99))
  expect shares(999_999_999.99, parts).sum() == 999_999_999.99
}

test "meals and spa visits that don't spread evenly go on the earliest nights" {
  package = Package { price: 500, nights: 3, rooms: 2, meals: 5, spa_visits: 1 }
  expect [0, 1, 2].map(index => Category.all.map(category => package.count_on(index, category)))
    == [[2, 2, 1], [2, 2, 0], [2, 1, 0]]
}

test "every meal and spa visit falls on some night" (package: Package) {
  var meals = 0, spa_visits = 0
  for index in 0..package.nights {
    meals += package.count_on(index, :meal)
    spa_visits += package.count_on(index, :spa)
  }

  expect meals == package.meals and spa_visits == package.spa_visits
}
