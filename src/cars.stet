// How clerks look after the cars in the pool.
import calls { Edit }
import time { YearMonth }
import server/backend { Staff, Tx }
import ../share/miles { Reading }
import ../share/words { month_text }
import ./calendar
import ./car { Car, CarName, Closing, Plate }
import ./first_statement
import ./spelling { plate_key }
import ./state { State }

// A mistyped year would otherwise leave the clerk with hundreds of months to close.
const max_months_back = 12

pub data CarDetails {
  name: CarName,
  plate: Plate,
  first_month: YearMonth,
  first_reading: Reading,
  last_month: YearMonth? = none,
}

pub fn details_of(car: Car) -> CarDetails {
  Car { name, plate, first_month, first_reading, last_month, .. } = car
  CarDetails { name, plate, first_month, first_reading, last_month }
}

fn car_from(details: CarDetails, closings: [Closing]) -> Car {
  CarDetails { name, plate, first_month, first_reading, last_month } = details
  Car { name, plate, first_month, first_reading, last_month, closings }
}

// Returns the new car's id.
export mutation add(_clerk: Staff, edit db: State, edit tx: Tx, details: CarDetails) -> Text {
  (id, car) = (tx.new_id(), car_from(details, []))
  check_plate(db, id, car.plate)
  check_first_month(car.first_month, tx.now)
  check_log_fits(db, id, car)
  db.cars.insert(id, car)
  id
}

export mutation update(
  _clerk: Staff,
  edit db: State,
  edit tx: Tx,
  id: Text,
  change: Edit<CarDetails>,
) -> CarDetails {
  saved = db.car(id)
  car = car_from(change.over(details_of(saved)), saved.closings)
  has_new_opening = car.first_month != saved.first_month or car.first_reading != saved.first_reading
  if has_new_opening and not car.closings.is_empty() {
    fail calls.invalid("A month has been closed, so the start of the log can't move.")
  }

  check_plate(db, id, car.plate)
  if car.first_month != saved.first_month { check_first_month(car.first_month, tx.now) }
  check_log_fits(db, id, car)
  check_end_readings_fit(db, id, saved, car)
  check_final_reading(db, id, saved, car)
  first_statement.check_log_may_move(db, id, saved.first_month, car.first_month)
  db.cars.put(id, car)
  details_of(car)
}

// Refuses a start or an end that would leave some of the log on no sheet.
fn check_log_fits(db: State, id: Str, car: Car) {
  needed = car.closings.last()?.month else car.first_month
  if not car.is_in_pool(needed) {
    fail calls.invalid("Choose {month_text(needed)} or later.", field: "last_month")
  }

  for (_, entry) in db.chain(id, 0) {
    if entry.span.start < car.first_reading {
      fail calls.invalid(
        "The log already has miles from {entry.span.start.with_commas()}.",
        field: "first_reading",
      )
    }

    month = entry.date.year_month()
    if not car.is_in_pool(month) {
      fail calls.invalid("The log already has miles in {month_text(month)}.")
    }
  }
}

// A month-end reading may be all that shows some miles. One that's already outside the log has no
// sheet to clear it from, so it doesn't hold up a change.
fn check_end_readings_fit(db: State, id: Str, saved: Car, car: Car) {
  for ((_, day), reading) in db.end_readings.all().under(id).to_list() {
    month = day.year_month()
    if saved.has_place_for(month, reading) and not car.has_place_for(month, reading) {
      fail calls.invalid(
        "That would leave out the reading of {reading.with_commas()} at the end of {month_text(month)}."
      )
    }
  }
}

// Only the final reading shows the miles after the last trip, and a closed month can't be given
// one. A log that has already ended without one can stay as it is.
fn check_final_reading(db: State, id: Str, saved: Car, car: Car) {
  if car.last_month == saved.last_month { return }
  month = car.last_month else return
  if car.closing(month) is none or db.end_readings.has((id, month.last_day())) { return }
  next = month.plus_months(1) else panic("a closed month is in the past")
  fail calls.invalid(
    "{month_text(month)} closed with no month-end reading. Choose {month_text(next)}, and give the final reading there.",
    field: "last_month",
  )
}

// A car can keep the plate that it has.
fn check_plate(db: State, id: Str, plate: Str) {
  if db.cars.get(id)?.plate == plate { return }
  if not spelling.is_legible(plate) {
    fail calls.invalid(spelling.what_is_allowed("plate"), field: "plate")
  }

  for (other_id, other) in db.cars.all().to_list() {
    if other_id != id and plate_key(other.plate) == plate_key(plate) {
      fail calls.invalid("{other.name} already has that plate.", field: "plate")
    }
  }
}

fn check_first_month(month: YearMonth, now: Moment) {
  if not (0 <= month.months_until(calendar.latest_month(now)) <= max_months_back) {
    fail calls.invalid("Choose this month, or one in the past year.", field: "first_month")
  }
}
