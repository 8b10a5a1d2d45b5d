import ./postings { read_postings }
import ./samples { january, postings_csv, prices_header, rates_header }
import ./tariff { read_prices, read_rates }
import ./terms { Category, Euros }

type Column = amount | rate(Category) | price(Category)

// The hundredths that a cell is read as, or none if its file is refused.
fn read_cell(cell: Str, column: Column) -> Int? {
  quoted = "\"{cell}\""
  {
    match column {
      :amount => {
        [posting] = read_postings(postings_csv(8, ["LIS1,F-1,room,{quoted},,,,"]), january(8))
          else panic("there's one row")
        :sell(item) = posting.action else panic("it's a charge")
        item.price().units
      }
      :rate(category) => {
        rates = read_rates(rates_header + row_with(quoted, category))
        (try rates.on("LIS1", january(8))).of(category).units
      }
      :price(category) => {
        prices = read_prices(prices_header + row_with(quoted, category))
        prices.on("LIS1", january(8))?.of(category)?.units
      }
    }
  } catch _ {
    none
  }
}

fn row_with(cell: Str, category: Category) -> Text {
  cells = Category.all.map(other => if other == category { Text(cell) } else { "1" })
  "LIS1,2027-01-01,{cells.join(",")}"
}

type Digits = Int where 1 <= it <= 999
type Zeros = Int where 0 <= it <= 5

test "however its thousands and cents are marked, a number is read as meant or refused" (
  column: Column,
  digits: Digits,
  zeros: Zeros,
) {
  meant = digits * 10.pow(zeros)
  (thousands, point) = each((".", ","), (" ", ","), ("", ","), (",", "."), (" ", "."))
  whole = (meant / 100).with_commas().replace(",", thousands)
  cents = if meant % 100 == 0 {
    each("", "{point}00")
  } else {
    "{point}{(meant % 100).zero_pad(2)}"
  }

  if read_cell(whole + cents, column) is some(read) { expect read == meant }

  plain = read_cell("{Euros.units(meant)}", column)
  expect if column is not :rate(_) or 100 <= meant <= 9999 { plain == meant } else { plain is none }
}
