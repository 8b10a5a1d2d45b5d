// The writer's proofs are only as good as layout.stet, so these tests hold it against the C code.
import ./legacy { Legacy, OldCategory, OldPosting }
import ./records { FieldAmount, vat_in }
import ./terms { Hotel, Rates }

test "an amount with any byte in any place means what the old reader finds in it" {
  for place in 29..36 {
    for byte in 0..=255 {
      var line = copy "D20270108F-1         ROOM0600123456G000000\{\r\n".bytes
      line[place] = u8(byte)
      cents: Int? = (Legacy.read_detail(line).gross.units) catch _ { none }
      claim cents_in(line[29..36]) == cents
    }
  }
}

test "the old writer's files have this layout" (
  hotel: Hotel,
  night: Date,
  rates: Rates,
  charges: List<(Reference, Category, FieldAmount)>,
) {
  var postings = List<OldPosting>(), details = List<Detail>()
  for (reference, category, gross) in charges {
    rate = rates.of(category)
    old_category = OldCategory.from_name(category.name) else panic("the old writer has all three")
    postings.push(OldPosting { night, reference, category: old_category, amount: gross })
    record = Record { night, category, rate, gross, vat: vat_in(gross, rate) }
    details.push(Detail { reference, record })
  }

  file = Legacy.write(hotel, night, rates, postings)
  claim is_file(file, hotel, night, details)
}
