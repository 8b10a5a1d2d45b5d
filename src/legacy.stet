// The older C programs in legacy/. legacy.c answers the port.
import time { Date }
import ./terms { Amount, Category, Hotel, Rates, Reference, Sum }

pub type OldCategory = room | meal | spa | package

// A cancellation repeats the night, the category and the amount of the sale that it cancels.
pub data OldPosting {
  night: Date,
  reference: Reference,
  category: OldCategory,
  amount: Amount,
  is_cancellation: Bool = false,
}

pub data Totals { details: Size, room: Sum, meal: Sum, spa: Sum }

pub fn Totals.of(self, category: Category) -> Sum {
  match category {
    :room => @room
    :meal => @meal
    :spa => @spa
  }
}

pub fn Totals.overall(self) -> Sum { @room.plus(@meal).plus(@spa) }

pub fn Totals.plus(self, other: Totals) -> Totals {
  Totals {
    details: @details + other.details,
    room: @room.plus(other.room),
    meal: @meal.plus(other.meal),
    spa: @spa.plus(other.spa),
  }
}

pub data Rejected { line: Size, reason: Text }

pub port Legacy {
  // Returns a file with one detail line for each posting, in order.
  write(hotel: Hotel, night: Date, rates: Rates, postings: [OldPosting]) readonly -> List<u8>
    require postings.size <= 999_999

  // Totals a file, and checks it against its trailer.
  read(file: [u8]) readonly -> Totals fails Rejected

  // Reads the amounts in one detail line, which includes its CR LF.
  read_detail(line: [u8]) readonly -> Sum fails Rejected
    require line.size == 45
}
