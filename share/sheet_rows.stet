// A month's sheet, as the page shows it.
import fields
import time { Date }
import ./miles { Span }
import ./trip { TripLine, Usage }

// What's on one side of a gap or an overlap. A write-off has no driver.
pub data Neighbor { driver: Text?, date: Date, is_mine: Bool }

pub data Sides { before: Neighbor?, after: Neighbor? }

pub fn Sides.include_me(self) -> Bool { @before?.is_mine == true or @after?.is_mine == true }

pub data WriteOffLine { reason: Text, clerk: Text }

pub type Content = trip(TripLine) | write_off(WriteOffLine) | gap(Sides) | overlap(Sides)

pub data Row { key id: Text, span: Span, content: Content }

// What a row adds to the odometer. An overlap takes back the miles that two trips have counted.
pub spec fn net_miles(row: Row) -> Int {
  if row.content is :overlap(_) { -row.span.miles() } else { row.span.miles() }
}

// A row's miles, if it's a trip of this driver's and of this kind.
pub spec fn Row.miles_of(self, driver_id: Str, usage: Usage) -> Int {
  :trip(line) = @content else return 0
  if line.driver_id == driver_id and line.version.details.usage == usage {
    @span.miles()
  } else {
    0
  }
}

spec fn Row.trip(self) -> TripLine? {
  if @content is :trip(line) { line } else { none }
}

spec fn miles_where(rows: [Row], counts: fn(Row) -> Bool) -> Int {
  rows.sum(row => if counts(row) { row.span.miles() } else { 0 })
}

// `waiting` counts trips, and the rest count miles. Miles that overlap are in each of their trips,
// so the first four less `overlapping` come to what the odometer shows.
pub data Totals {
  business: Int = 0,
  private: Int = 0,
  written_off: Int = 0,
  unclaimed: Int = 0,
  overlapping: Int = 0,
  waiting: Int = 0,
}

spec fn Totals.are_of(self, rows: [Row]) -> Bool {
  @business == miles_where(rows, row => row.trip()?.version.details.usage == :business)
    and @private == miles_where(rows, row => row.trip()?.version.details.usage == :private)
    and @written_off == miles_where(rows, row => row.content is :write_off(_))
    and @unclaimed == miles_where(rows, row => row.content is :gap(_))
    and @overlapping == miles_where(rows, row => row.content is :overlap(_))
    and @waiting == rows.count(row => row.trip()?.version.status == :waiting)
}

pub spec fn Totals.driven(self) -> Int {
  @business + @private + @written_off + @unclaimed - @overlapping
}

pub fn add_up(rows: [Row]) -> Totals {
  claim result.are_of(rows)
  claim result.driven() == rows.sum(net_miles)

  var totals = Totals {}
  for done, row in rows {
    invariant totals.driven() == rows[..done].sum(net_miles)

    miles = row.span.miles()
    match row.content {
      :trip(line) => {
        if line.version.status is :waiting { totals.waiting += 1 }
        match line.version.details.usage {
          :business => totals.business += miles
          :private => totals.private += miles
        }
      }
      :write_off(_) => totals.written_off += miles
      :gap(_) => totals.unclaimed += miles
      :overlap(_) => totals.overlapping += miles
    }
  }

  totals
}

// `unaccepted` is the part of the total that's still waiting for the clerk.
pub data DriverMiles {
  key id: Text,
  name: Text,
  trips: Int = 0,
  business: Int = 0,
  private: Int = 0,
  total: Int = 0,
  unaccepted: Int = 0,
}

pub DriverMiles is fields.Fields

spec fn DriverMiles.are_of(self, rows: [Row]) -> Bool {
  @business == rows.sum(row => row.miles_of(@id, :business))
    and @private == rows.sum(row => row.miles_of(@id, :private))
    and @total == @business + @private
    and @unaccepted == miles_where(
      rows,
      row => row.trip()?.driver_id == @id and row.trip()?.version.status == :waiting,
    )
    and @trips == rows.count(row => row.trip()?.driver_id == @id)
    and any row in rows {
      row.content is :trip(line) and line.driver_id == @id and line.driver == @name
    }
}

// Gives whoever drove furthest first.
pub fn miles_by_driver(rows: [Row]) -> List<DriverMiles> {
  claim every driver in result { driver.are_of(rows) }

  // Everyone who drove is listed, and just once.
  claim every row in rows {
    if row.content is :trip(line) {
      any driver in result { driver.id == line.driver_id }
    }
  }

  claim every j in 0..result.size {
    every i in 0..j { result[i].id != result[j].id }
  }

  // Between them, they have all the miles of the trips.
  claim result.sum(driver => driver.total) == miles_where(rows, row => row.content is :trip(_))

  var drivers = Map<Text, DriverMiles>()
  for done, row in rows {
    invariant every id, driver in drivers { driver.id == id and driver.are_of(rows[..done]) }
    invariant every earlier in rows[..done] {
      if earlier.content is :trip(line) { drivers.has(line.driver_id) }
    }

    invariant drivers.values().sum(driver => driver.total)
      == miles_where(rows[..done], it => it.content is :trip(_))

    :trip(line) = row.content else continue
    miles = row.span.miles()
    edit driver =
      drivers.get_or_insert(line.driver_id, DriverMiles { id: line.driver_id, name: line.driver })
    driver.trips += 1
    driver.total += miles
    if line.version.status is :waiting { driver.unaccepted += miles }
    match line.version.details.usage {
      :business => driver.business += miles
      :private => driver.private += miles
    }
  }

  drivers.values().sorted_by(driver => -driver.total)
}
