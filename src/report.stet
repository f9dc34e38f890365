// One month of the whole pool, for the clerk to pass on to payroll or the accountant.
import csv
import time { YearMonth }
import server/backend { Now, Request, Staff }
import server/http
import server/members { Members }
import server/sheets as spreadsheets
import ../share/sheet_rows { Row, net_miles }
import ./access
import ./calendar
import ./chain_by_month
import ./sheets
import ./state { State, database }

pub data CarMonth {
  car_id: Text,
  car: Text,
  plate: Text,
  miles: Int,
  is_closed: Bool,
  rows: List<Row>,
}

// `months` has every month that there's a report for, newest first.
pub data Report { month: YearMonth, months: List<YearMonth>, cars: List<CarMonth> }

// Whether a report has each car that was in the pool that month, once, with its right rows.
spec fn is_complete(
  cars: [CarMonth],
  staff: Staff,
  db: State,
  month: YearMonth,
  now: Moment,
) -> Bool {
  (every car in cars { car.is_right(staff, db, month, now) })
    and (every id: Text {
      if db.cars.row(id) is some(saved)
          and saved.is_in_pool(month)
          and month <= calendar.latest_month(now) {
        any car in cars { car.car_id == id }
      }
    })
    and (every j in 0..cars.size {
      every i in 0..j { cars[i].car_id != cars[j].car_id }
    })
}

spec fn CarMonth.is_right(self, staff: Staff, db: State, month: YearMonth, now: Moment) -> Bool {
  opaque

  db.cars.row(@car_id) is some(car)
    and (@car, @plate, @is_closed) == (car.name, car.plate, car.has_closed(month))
    and chain_by_month.of_month(db, @car_id, month, now) returns saved
    and @miles == saved.last - saved.first
    and sheets.are_right(db, access.clerk(staff), @car_id, saved, @rows)
}

// With no month, this gives the latest that's over, if there is one.
export query show(staff: Staff, now: Now, db: State, chosen: YearMonth?) -> Report {
  claim if succeeds { is_complete(result.cars, staff, db, result.month, now) }
  claim if succeeds and chosen is some(month) { result.month == month }

  latest = calendar.latest_month(now)
  earliest = db.earliest_log() else latest
  months = earliest.through(latest).reversed()
  month = chosen else months.first_where(it => calendar.is_over(it, now)) else latest
  Report { month, months, cars: car_months(staff, db, month, now) }
}

fn car_months(staff: Staff, db: State, month: YearMonth, now: Moment) -> List<CarMonth> {
  claim if succeeds { is_complete(result, staff, db, month, now) }

  in_pool = db.cars.all().to_list().filter(((_, car)) => chain_by_month.months(car, now).has(month))
  prove every j in 0..in_pool.size {
    every i in 0..j { in_pool[i].0 != in_pool[j].0 }
  }

  in_pool.map(((car_id, _)) => car_month(staff, db, car_id, month, now))
}

fn car_month(staff: Staff, db: State, car_id: Str, month: YearMonth, now: Moment) -> CarMonth {
  claim if succeeds {
    result.car_id == car_id and result.is_right(staff, db, month, now)
  }

  (car, shown) = (db.car(car_id), chain_by_month.of_month(db, car_id, month, now))
  CarMonth {
    car_id,
    car: car.name,
    plate: car.plate,
    miles: shown.last - shown.first,
    is_closed: car.closing(month) is not none,
    rows: sheets.rows_of(db, access.clerk(staff), car_id, shown),
  }
}

pub fn download(staff: Staff, request: Request, month: YearMonth) -> http.Response {
  (now, accounts) = (Clock.now(), database.members())
  database.read(request, db => {
    var writer = csv.Writer.for_people(',', [:words, :words])
    writer.write_row(headings)
    cars = car_months(staff, db, month, now) catch _ { panic("a car in the pool has a sheet") }
    for line in lines(cars, accounts) { writer.write_row(line) }

    spreadsheets.download("mileage-{month}.csv", writer)
  })
}

const headings: List<Text> = [
  "Car", "Plate", "Start", "End", "Miles", "Kind", "Date", "Driver", "Status", "Note", "Email",
]

// A claim reads the file as payroll would, by its headings.
spec fn cell(line: [Text], heading: Str) -> Str {
  at = headings.find(heading) else return ""
  line.get(at) else ""
}

spec fn miles_in(line: [Text]) -> Int { parsed_int(cell(line, "Miles")) else 0 }

fn lines(cars: [CarMonth], accounts: Members) -> List<List<Text>> {
  proved require every car in cars { car.rows.sum(net_miles) == car.miles }

  // Each row has its line, and there's no other.
  claim result.size == cars.sum(car => car.rows.size)
  claim every car in cars {
    every row in car.rows { result.has(cells(car, row, accounts)) }
  }

  // The Miles column adds up to what the odometers show.
  claim result.sum(line => miles_in(line)) == cars.sum(car => car.miles)

  var all = List<List<Text>>()
  for i, car in cars {
    invariant all.sum(line => miles_in(line)) == cars[..i].sum(it => it.miles)

    for j, row in car.rows {
      invariant every done in cars[..i] {
        every it in done.rows { all.has(cells(done, it, accounts)) }
      }

      invariant every it in car.rows[..j] { all.has(cells(car, it, accounts)) }
      invariant all.sum(line => miles_in(line))
        == cars[..i].sum(it => it.miles) + car.rows[..j].sum(net_miles)

      all.push(cells(car, row, accounts))
    }
  }

  all
}

// An overlap's miles are negative, since they're also in both of its trips.
fn cells(car: CarMonth, row: Row, accounts: Members) -> List<Text> {
  claim result.size == headings.size and miles_in(result) == net_miles(row)
  claim cell(result, "Car") == car.car and cell(result, "Plate") == car.plate
  claim parsed_int(cell(result, "Start")) == row.span.start
    and parsed_int(cell(result, "End")) == row.span.end

  // Only a trip is charged to anyone, and then to its own driver.
  claim if row.content is :trip(line) {
    cell(result, "Driver") == line.driver
      and cell(result, "Kind")
        == (if line.version.details.usage is :private { "Private" } else { "Business" })
      and (cell(result, "Status") == "Accepted") == (line.version.status is :accepted)
  } else {
    cell(result, "Driver") == ""
  }

  // Names can change, or look alike, so a line also has its driver's address.
  claim if row.content is :trip(line) {
    accounts.get(line.driver_id) is some(driver) and cell(result, "Email") == driver.name
  } else {
    cell(result, "Email") == ""
  }

  miles = row.span.miles()
  place: List<Text> = [car.car, car.plate, "{row.span.start}", "{row.span.end}"]
  rest: List<Text> = match row.content {
    :trip(line) => {
      trip = line.version.details
      account = accounts.get(line.driver_id) else panic("an account that has been used is kept")
      [
        "{miles}",
        trip.usage.label,
        "{trip.date}",
        line.driver,
        line.version.status.label,
        trip.note,
        account.name,
      ]
    }
    :write_off(line) => ["{miles}", "Written off", "", "", "", line.reason, ""]
    :gap(_) => ["{miles}", "Unclaimed", "", "", "", "", ""]
    :overlap(_) => ["{-miles}", "Logged twice", "", "", "", "", ""]
  }

  place + rest
}
