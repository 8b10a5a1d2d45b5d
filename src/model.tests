// A slow, plain version of the rules, in whole cents. It calls nothing of the program's.

pub type Line = (Int, Text, Text, Int, Int, Int)  // day, reference, category, rate, gross and VAT

// A value for each of room, meal and spa.
pub type Triple = [Int; 3]

const codes: List<Text> = ["ROOM", "MEAL", "SPA"]

data Due { day: Int, reference: Text, category: Int, gross: Int }

// A piece that has gone out. Its gross is what remains after credits.
data Sent { piece: Due, rate: Int }

pub type Model {
  pub day: Int,
  pub rates: Triple,
  pub prices: Triple,
  pub tonight: List<Line> = [],
  pub sold: Set<Text> = Set(),
  pub canceled: Set<Text> = Set(),
  priced_on: Map<Text, Int> = Map(),
  waiting: List<Due> = [],
  sent: List<Sent> = [],
  history: List<Line> = [],
}

pub fn Model.new(day: Int) -> Model {
  Model { day, rates: [600, 1300, 2300], prices: [10_000, 2500, 5000] }
}

pub fn Model.charge(edit self, reference: Str, category: Int, gross: Int) {
  @sold.add(reference)
  @write(Due { day: @day, reference, category, gross })
}

pub fn Model.package(edit self, reference: Str, price: Int, nights: Int, counts: Triple) {
  @sold.add(reference)
  @priced_on[reference] = @day

  // Meals and spa visits are dealt out like cards.
  var nightly = List.filled(nights, [counts[0], 0, 0])
  for category in 1..3 {
    for i in 0..counts[category] { nightly[i % nights][category] += 1 }
  }

  var dues = List<Due>(), values = List<Int>()
  for night in 0..nights {
    for category in 0..3 {
      if nightly[night][category] == 0 { continue }
      dues.push(Due { day: @day + night, reference, category, gross: 0 })
      values.push(nightly[night][category] * @prices[category])
    }
  }

  share_out(price, values, edit dues)
  for due in dues {
    if due.day == @day { @write(due) } else { @waiting.push(due) }
  }
}

// Each spare cent goes to the piece that's furthest below its exact share.
fn share_out(price: Int, values: [Int], edit dues: List<Due>) {
  whole = values.sum()
  for i in 0..dues.size { dues[i].gross = price * values[i] / whole }
  while dues.sum(due => due.gross) < price {
    var best = 0
    for i in 0..dues.size {
      if price * values[i] - dues[i].gross * whole
          > price * values[best] - dues[best].gross * whole {
        best = i
      }
    }

    dues[best].gross += 1
  }
}

pub fn Model.changeable(self) -> List<Text> {
  @priced_on.keys()
    .filter(reference => @priced_on[reference] < @day and not @canceled.has(reference))
}

pub fn Model.gross_so_far(self, reference: Str) -> Int {
  @history.filter(line => line.1 == reference).sum(line => line.4)
}

pub fn Model.change(edit self, reference: Str, price: Int, nights: Int, counts: Triple) {
  @priced_on[reference] = @day
  @waiting.retain(due => due.reference != reference)
  balance = price - @gross_so_far(reference)
  if nights > 0 {
    @package(reference, balance, nights, counts)
  } else if balance > 0 {
    @charge(reference, 0, balance)
  } else if balance < 0 {
    @credit(reference, -balance)
  }
}

fn Model.credit(edit self, reference: Str, amount: Int) {
  var shares = @sent.map(sent => sent.piece)
  values = shares.map(piece => if piece.reference == reference { piece.gross } else { 0 })
  share_out(amount, values, edit shares)
  for i, share in shares {
    var owed = share.gross
    while owed > 0 {
      cents = min(owed, 9_999_999)
      (had, rate) = (@sent[i].piece.gross, @sent[i].rate)
      vat = vat_on(had - cents, rate) - vat_on(had, rate)
      line = (share.day, share.reference, codes[share.category], rate, -cents, vat)
      @tonight.push(line)
      @history.push(line)
      @sent[i].piece.gross -= cents
      owed -= cents
    }
  }
}

pub fn Model.cancel(edit self, canceled: Str) {
  @canceled.add(canceled)
  @waiting.retain(due => due.reference != canceled)
  for (day, reference, category, rate, gross, vat) in @history {
    if reference == canceled {
      @tonight.push((day, reference, category, rate, -gross, -vat))
    }
  }
}

// Returns the lines of tonight's file, and moves on to the next night.
pub fn Model.close(edit self) -> List<Line> {
  for due in @waiting.filter(due => due.day == @day).sorted_by(due => due.reference) { @write(due) }
  @day += 1
  replace(edit @tonight, [])
}

fn Model.write(edit self, due: Due) {
  rate = @rates[due.category]
  @sent.push(Sent { piece: due, rate })
  is_package = @priced_on.has(due.reference)
  if is_package and due.gross == 0 { return }
  sign = if due.gross < 0 { -1 } else { 1 }
  var left = due.gross.abs()
  loop {
    cents = min(left, 9_999_999)
    vat = vat_on(left, rate) - vat_on(left - cents, rate)
    line = (due.day, due.reference, codes[due.category], rate, sign * cents, sign * vat)
    @tonight.push(line)
    @history.push(line)
    left -= cents
    if left == 0 { return }
  }
}

fn vat_on(cents: Int, rate: Int) -> Int { (10 * cents * rate / (10_000 + rate) + 5) / 10 }

pub fn parse_detail(line: Str) -> Line {
  (
    number(line[7..9]),
    line[9..21].trim(),
    line[21..25].trim(),
    number(line[25..29]),
    signed(line[29..36]),
    signed(line[36..43]),
  )
}

fn number(digits: Str) -> Int { digits.to_int() else panic("not a number") }

fn signed(field: Str) -> Int {
  ending = `{ABCDEFGHI}JKLMNOPQR`.find(field[6]) else panic("not a sign")
  (10 * number(field[..6]) + ending % 10) * if ending < 10 { 1 } else { -1 }
}
