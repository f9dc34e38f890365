// Odometer readings, which are in whole miles.

// An odometer has six digits.
pub const max_reading = 999_999

pub type Reading = Int where 0 <= it <= max_reading, "Enter whole miles, from 0 to 999,999."

// The miles between two readings. Each mile goes by the reading at which it begins, so one span can
// start where another ends without sharing any.
pub data Span { start: Reading, end: Reading } where start < end

pub fn Span.miles(self) -> Int {
  // Every total and its claim both call this.
  claim @start + result == @end

  @end - @start
}

// A trip or a write-off that's longer than this may well have a digit too many.
pub const max_likely_miles = 1000

pub fn Span.is_very_long(self) -> Bool { @miles() > max_likely_miles }

pub fn Span.has(self, mile: Int) -> Bool { @start <= mile < @end }

// Returns the miles before a reading and those after it, if there are some of each.
pub fn Span.split_at(self, reading: Int) -> (Span, Span)? {
  if reading <= @start or reading >= @end { return none }
  (Span { start: @start, end: reading }, Span { start: reading, end: @end })
}

// Returns the miles that are in both spans, if there are any.
pub fn Span.shared_with(self, other: Span) -> Span? {
  claim every mile: Int {
    (result is some(shared) and shared.has(mile)) == (@has(mile) and other.has(mile))
  }

  (start, end) = (max(@start, other.start), min(@end, other.end))
  if start < end { Span { start, end } } else { none }
}

pub fn Span.overlaps(self, other: Span) -> Bool {
  claim result == (@shared_with(other) is not none)

  @start < other.end and other.start < @end
}

// Returns the parts of this span that come before and after the other.
pub fn Span.without(self, other: Span) -> List<Span> {
  var parts = List<Span>()
  if @start < other.start {
    parts.push(Span { start: @start, end: min(@end, other.start) })
  }

  if other.end < @end {
    parts.push(Span { start: max(@start, other.end), end: @end })
  }

  parts
}
