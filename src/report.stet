// One month of the whole pool, for the clerk to pass on to payroll or the accountant.
import csv
import error
import time { YearMonth }
import server/backend { Now, Request, Staff }
import server/http
import server/sheets as spreadsheets
import ../share/sheet_rows { Row }
import ./access
import ./calendar
import ./sheet
import ./sheets
import ./state { State, database }

pub data CarMonth {
  car_id: Text,
  car: Text,
  plate: Text,
  miles: Int,
  is_closed: Bool,
  rows: List<Row>,
}

// `months` has every month that there's a report for, newest first.
pub data Report { month: YearMonth, months: List<YearMonth>, cars: List<CarMonth> }

// With no month, this gives the latest that's over, if there is one.
export query show(staff: Staff, now: Now, db: State, chosen: YearMonth?) -> Report {
  latest = calendar.latest_month(now)
  earliest = db.cars.all().values().map(car => car.first_month).min() else latest
  months = earliest.through(latest).reversed()
  month = chosen else months.first_where(it => calendar.is_over(it, now)) else latest
  Report { month, months, cars: car_months(staff, db, month, now) }
}

fn car_months(staff: Staff, db: State, month: YearMonth, now: Moment) -> List<CarMonth> {
  in_pool = db.cars.all().to_list().filter(((_, car)) => sheet.months(car, now).has(month))
  in_pool.map(((car_id, car)) => {
    shown = sheet.of_month(db, car_id, month, now)
    CarMonth {
      car_id,
      car: car.name,
      plate: car.plate,
      miles: shown.last - shown.first,
      is_closed: car.closing(month) is not none,
      rows: sheets.rows_of(db, access.clerk(staff), car_id, shown),
    }
  })
}

pub fn download(staff: Staff, request: Request, month: YearMonth) -> http.Response {
  now = Clock.now()
  database.read(request, db => {
    var writer = csv.Writer.for_people(',', [:words, :words])
    writer.write_row([
      "Car", "Plate", "Start", "End", "Miles", "Kind", "Date", "Driver", "Status", "Note",
    ])
    cars = car_months(staff, db, month, now) catch _ { fail error.not_found() }
    for car in cars {
      for row in car.rows { writer.write_row(cells(car, row)) }
    }

    spreadsheets.download("mileage-{month}.csv", writer)
  })
}

// An overlap's miles are negative, so that the column adds up to what the odometers show.
fn cells(car: CarMonth, row: Row) -> List<Text> {
  miles = row.span.miles()
  place: List<Text> = [car.car, car.plate, "{row.span.start}", "{row.span.end}"]
  rest: List<Text> = match row.content {
    :trip(line) => {
      trip = line.version.details
      [
        "{miles}",
        trip.usage.label,
        "{trip.date}",
        line.driver,
        line.version.status.label,
        trip.note,
      ]
    }
    :write_off(line) => ["{miles}", "Written off", "", "", "", line.reason]
    :gap(_) => ["{miles}", "Unclaimed", "", "", "", ""]
    :overlap(_) => ["{-miles}", "Logged twice", "", "", "", ""]
  }

  place + rest
}
