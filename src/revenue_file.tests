import ./legacy { Legacy, OldCategory, OldPosting }
import ./records { FieldAmount, vat_in }
import ./samples { january, mainland }
import ./terms { Category, Rate, Rates }

data Charge { reference: Reference, category: Category, amount: FieldAmount }

fn expect_old_bytes(hotel: Hotel, night: Date, rates: Rates, charges: [Charge]) {
  var writer = Writer(hotel, night), postings = List<OldPosting>()
  for charge in charges {
    Charge { reference, category, amount } = charge
    (old_category, rate) = match category {
      :room => (OldCategory.room, rates.room)
      :meal => (OldCategory.meal, rates.meal)
      :spa => (OldCategory.spa, rates.spa)
    }

    writer.add(reference, Record {
      night,
      category,
      rate,
      gross: amount,
      vat: vat_in(amount, rate),
    })

    postings.push(OldPosting { night, reference, category: old_category, amount })
  }

  expect writer.finish().bytes == Legacy.write(hotel, night, rates, postings)
}

test "a file of ordinary charges has the old writer's bytes" (
  hotel: Hotel,
  night: Date,
  rates: Rates,
  charges: List<Charge>,
) {
  expect_old_bytes(hotel, night, rates, charges)
}

test "so does every small amount, and the largest, at each of Portugal's rates" {
  rate = Rate.units(100 * each(0, 4, 5, 6, 9, 12, 13, 16, 22, 23))
  var charges = List<Charge>()
  for cents in 0..=1000 {
    for units in [cents, -cents, 9_999_999 - cents, cents - 9_999_999] {
      charges.push(Charge { reference: "F-1", category: :spa, amount: FieldAmount.units(units) })
    }
  }

  expect_old_bytes("LIS1", january(8), Rates { ..mainland, spa: rate }, charges)
}

test "a file takes as many details as its trailer can count" {
  record = Record { night: january(8), category: :room, rate: 6, gross: 106, vat: 6 }
  var writer = Writer { ..Writer("LIS1", january(8)), details: max_details - 1 }
  writer.add("F-1", record)
  expect writer.add("F-2", record) fails Full {}
  expect writer.finish().contains("T999999")
}
