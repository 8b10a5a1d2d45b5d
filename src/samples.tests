// Values that several modules' tests use.
import time { Date }
import ./audit { Audit }
import ./nights { Night }
import ./postings { read_postings }
import ./tariff { Tariff, read_prices, read_rates }
import ./terms { Rates }

pub const mainland = Rates { room: 6, meal: 13, spa: 23 }

pub fn january(day: Int) -> Date { Date.of(2027, 1, day) else panic("January has no such day") }

pub const postings_header = "night,hotel,reference,kind,amount,nights,rooms,meals,spa_visits\n"
pub const rates_header = "hotel,since,room_vat,meal_vat,spa_vat\n"
pub const prices_header = "hotel,since,room,meal,spa\n"

// LIS1's rooms go from 6% to 10% on the 10th.
pub const rates_csv = rates_header + """
  LIS1,2027-01-01,6,13,23
  LIS1,2027-01-10,10,13,23
  FNC1,2027-01-01,4,12,22
  """

pub const prices_csv = prices_header + """
  LIS1,2027-01-01,100,25,50
  FNC1,2027-01-01,80,20,
  """

// Each row has the cells that follow the night.
pub fn postings_on(night: Date, rows: [Str]) -> Text {
  postings_header + rows.map(row => "{night},{row}\n").join("")
}

pub fn postings_csv(day: Int, rows: [Str]) -> Text { postings_on(january(day), rows) }

// The same, with a further column that has a note for each row.
pub fn postings_with_notes(day: Int, rows: [Str], notes: [Str]) -> Text {
  var text = postings_header.replace("\n", ",note\n")
  for i, row in rows { text.add("{january(day)},{row},{notes[i]}\n") }
  text
}

// Closes a night for each list of rows, starting on January 8.
pub fn close_nights(nightly_rows: [List<Str>]) -> List<Night> {
  tariff = Tariff { rates: read_rates(rates_csv), prices: read_prices(prices_csv) }
  var nights = List<Night>()
  for i, rows in nightly_rows {
    var audit = Audit(january(8 + i), read_postings(postings_csv(8 + i, rows), january(8 + i)))
    for earlier in nights { audit.recall(earlier) }
    nights.push(audit.close(tariff))
  }

  nights
}
