// A plain model of one car's log, written from NOTES.md. It goes mile by mile, and shares no code
// with the server. Months are numbered from 0 for January, and it's now March.
import ../share/trip { Status, Usage }

pub const this_month = 2

// A trip, or with no driver, a write-off.
pub data Line {
  id: Text = "",
  driver: Text?,
  start: Int,
  end: Int,
  month: Int,
  usage: Usage = :business,
  status: Status = :waiting,
  is_claim: Bool = false,
}

pub fn Line.has(self, mile: Int) -> Bool { @status is not :returned and @start <= mile < @end }

// `closed` has each closed month's last reading, and `waiting_elsewhere` how many trips each driver
// has waiting in other cars.
pub data Logbook {
  lines: List<Line> = [],
  end_readings: [Int?; 3] = [none; 3],
  closed: List<Int> = [],
  last_month: Int? = none,
  waiting_elsewhere: Map<Text, Int> = Map(),
}

pub fn Logbook.has_sheet(self, month: Int) -> Bool { month <= (@last_month else this_month) }

pub fn Logbook.owners(self, mile: Int) -> List<Line> { @lines.filter(line => line.has(mile)) }

// Returns a month's first and last readings.
pub fn Logbook.readings(self, month: Int) -> (Int, Int) {
  first = if month == 0 { 0 } else { @readings(month - 1).1 }
  if @closed.get(month) is some(closed_at) { return (first, closed_at) }
  var last = max(first, @end_readings[month] else 0)
  for line in @lines {
    if line.status is not :returned and line.month <= month { last = max(last, line.end) }
  }

  while @lines.any(line => line.has(last - 1) and line.has(last)) { last += 1 }
  (first, last)
}

fn Logbook.is_open(self, line: Line) -> Bool {
  @has_sheet(line.month) and line.month >= @closed.size and line.start >= (@closed.last() else 0)
}

fn Logbook.rivals(self, line: Line) -> List<Line> {
  var found = List<Line>()
  for mile in line.start..line.end { found += @owners(mile).filter(other => other.id != line.id) }
  found
}

fn Logbook.has_room_for(self, trip: Line) -> Bool {
  driver = trip.driver else panic("a write-off doesn't wait")
  here = @lines.count(line => line.driver == driver and line.status is :waiting)
  here + (@waiting_elsewhere.get(driver) else 0) < 500
}

pub fn Logbook.may_add(self, line: Line) -> Bool {
  @is_open(line) and @has_room_for(line) and (not line.is_claim or @rivals(line).is_empty())
}

pub fn may_change(line: Line, user: Str) -> Bool {
  line.driver == user and line.status is not :accepted
}

pub fn Logbook.may_correct(self, was: Line, now: Line) -> Bool {
  for mile in now.start..now.end {
    if now.is_claim and not was.has(mile) and not @owners(mile).is_empty() { return false }
  }

  @is_open(now) and (was.status is :waiting or @has_room_for(now))
}

pub fn Logbook.may_split(self, line: Line, user: Str, reading: Int) -> Bool {
  line.driver == user
    and line.status is :waiting
    and line.start < reading < line.end
    and @has_room_for(line)
}

pub fn Logbook.may_accept(self, line: Line) -> Bool {
  line.status is :waiting and @rivals(line).all(other => other.status is not :accepted)
}

// This is for returning a trip, or undoing a write-off.
pub fn Logbook.may_take_back(self, line: Line) -> Bool {
  line.status is not :returned and @is_open(line)
}

pub fn Logbook.may_write_off(self, line: Line) -> Bool {
  (first, last) = @readings(line.month)
  @is_open(line) and first <= line.start and line.end <= last and @rivals(line).is_empty()
}

pub fn Logbook.may_end_at(self, month: Int, reading: Int?) -> Bool {
  first = @readings(month).0
  month >= @closed.size and (reading else first) >= first
}

pub fn Logbook.may_close(self, month: Int) -> Bool {
  (first, last) = @readings(month)
  for mile in first..last {
    [owner] = @owners(mile) else return false
    if owner.status is not :accepted { return false }
    if owner.end - owner.start > 1000 and mile >= (@end_readings[month] else 0) { return false }
  }

  if @last_month == month and @end_readings[month] is none { return false }
  month == @closed.size and month < this_month
}

pub fn Logbook.may_end_log(self, last_month: Int?) -> Bool {
  month = last_month else return true
  if month < @closed.size and @end_readings[month] is none { return false }
  @closed.size <= month + 1
    and @lines.all(line => line.status is :returned or line.month <= month)
    and @end_readings[month + 1..].all(reading => reading is none)
}
