// Values that several modules' tests use.
import time { Date }
import ./terms { Rates }

pub const mainland = Rates { room: 6, meal: 13, spa: 23 }

pub fn january(day: Int) -> Date { Date.of(2027, 1, day) else panic("January has no such day") }
