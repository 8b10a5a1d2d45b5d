import ./postings { read_postings }
import ./samples { january, postings_csv, prices_header, rates_header }
import ./tariff { read_prices, read_rates }
import ./terms { Category, Euros }

type Column = amount | rate(Category) | price(Category)

// The hundredths that a cell is read as, or none if its file is refused.
fn read_cell(cell: Str, column: Column) -> Int? {
  quoted = "\"{cell}\""
  {
    match column {
      :amount => {
        [posting] = read_postings(postings_csv(8, ["LIS1,F-1,room,{quoted},,,,"]), january(8))
          else panic("there's one row")
        :sell(item) = posting.action else panic("it's a charge")
        item.price().units
      }
      :rate(category) => {
        rates = read_rates(rates_header + row_with(quoted, category))
        (try rates.on("LIS1", january(8))).of(category).units
      }
      :price(category) => {
        prices = read_prices(prices_header + row_with(quoted, category))
        prices.on("LIS1", january(8))?.of(category)?.units
      }
    }
  } catch _ {
    none
  }
}

fn row_with(cell: Str, category: Category) -> Text {
  cells = Category.all.map(other => if other == category { Text(cell) } else { "1" })
  "LIS1,2027-01-01,{cells.join(",")}"
}

type Digits = Int where 1 <= it <= 999
type Zeros = Int where 0 <= it <= 5

test "however its thousands and cents are marked, a number is read as meant or refused" (
  column: Column,
  digits: Digits,
  zeros: Zeros,
) {
  meant = digits * 10.pow(zeros)
  (thousands, point) = each((".", ","), (" ", ","), ("", ","), (",", "."), (" ", "."))
  whole = (meant / 100).with_commas().replace(",", thousands)
  cents = if meant % 100 == 0 {
    each("", "{point}00")
  } else {
    "{point}{(meant % 100).zero_pad(2)}"
  }

  if read_cell(whole + cents, column) is some(read) { expect read == meant }

  plain = read_cell("{Euros.units(meant)}", column)
  expect if column is not :rate(_) or 100 <= meant <= 9999 { plain == meant } else { plain is none }
}

table Input | header: Str                             | cells: Str {
  postings  | "hotel,night,reference,kind,amount,nights,rooms,meals,spa_visits" | "F-1,room,1,,,,"
  rates     | "hotel,since,room_vat,meal_vat,spa_vat" | "6,13,23"
  prices    | "hotel,since,room,meal,spa"             | "95,30,65"
}

fn Input.count_rows(self, text: Str) -> Int {
  match self {
    :postings => read_postings(text, january(8)).size
    :rates => read_rates(text).hotels().size
    :prices => read_prices(text).hotels().size
  }
}

table Note      | cell: Str    | is_one_line: Bool {
  plain         | "late"       | true
  comma         | `"one, two"` | true
  doubled_quote | `""""`       | true
  ditto         | `"`          | false
  line_feed     | "\"a\nb\""   | false
  both_breaks   | "\"a\r\nb\"" | false
  lone_return   | "\"a\rb\""   | false
}

// The first note is in the header.
test "every line is read as its own row, or else the first that runs on is named" (
  notes: [Note; 4],
) {
  input = each(Input.all)
  blank_lines = each(0, 2)
  var lines = List.filled(blank_lines, Text(""))
  for i, note in notes {
    cells: Text = if i == 0 { input.header } else { "H{i},2027-01-08,{input.cells}" }
    lines.push("{cells},{note.cell}")
  }

  ending = each("\n", "\r\n")
  text = lines.join(ending) + each("", ending)
  match notes.find_where(note => not note.is_one_line) {
    none => expect input.count_rows(text) == 3
    some(at) => expect input.count_rows(text) fails BadInput(bad)
      and bad.message.ends_with(", on line {blank_lines + at + 1}")
  }
}
