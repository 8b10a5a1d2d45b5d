// The older C programs in legacy/. legacy.c answers the port.
import time { Date }
import ./terms { Amount, Hotel, Rates, Reference }

pub type OldCategory = room | meal | spa | package

// A cancellation repeats the night, the category and the amount of the sale that it cancels.
pub data OldPosting {
  night: Date,
  reference: Reference,
  category: OldCategory,
  amount: Amount,
  is_cancellation: Bool = false,
}

pub port Legacy {
  // Returns a file with one detail line for each posting, in order.
  write(hotel: Hotel, night: Date, rates: Rates, postings: [OldPosting]) readonly -> List<u8>
    require postings.size <= 999_999
}
