// A pool car, as it's saved.
import time { YearMonth }
import ../share/miles { Reading }

pub type CarName = Text
  where not it.is_blank() and it.char_count() <= 40, "Enter a name of up to 40 characters."

pub type Plate = Text
  where not it.is_blank() and it.char_count() <= 12, "Enter a plate of up to 12 characters."

// A month that has been closed, between two readings.
pub data Closing { month: YearMonth, first: Reading, last: Reading, clerk_id: Text, at: Moment }

// The car's log begins in `first_month`, at `first_reading`. Its months close in order. It has a
// `last_month` if it's leaving the pool.
pub data Car {
  name: CarName,
  plate: Plate,
  first_month: YearMonth,
  first_reading: Reading,
  last_month: YearMonth? = none,
  closings: List<Closing> = [],
}

// Where the miles that can still change begin.
pub fn Car.open_reading(self) -> Reading {
  // The rule that protects closed months rests on this.
  claim if @closings.size > 0 { result == @closings[@closings.size - 1].last }

  @closings.last()?.last else @first_reading
}

pub fn Car.is_in_pool(self, month: YearMonth) -> Bool {
  @first_month <= month and month <= (@last_month else month)
}

pub fn Car.has_place_for(self, month: YearMonth, reading: Reading) -> Bool {
  @is_in_pool(month) and @first_reading <= reading
}

pub spec fn Car.has_closed(self, month: YearMonth) -> Bool {
  any closing in @closings { closing.month == month }
}

pub fn Car.closing(self, month: YearMonth) -> Closing? {
  claim (result is not none) == @has_closed(month)

  @closings.first_where(closing => closing.month == month)
}

// Returns the closed month whose sheet has a mile.
pub fn Car.month_closed_with(self, mile: Int) -> YearMonth? {
  @closings.first_where(closing => closing.first <= mile < closing.last)?.month
}
