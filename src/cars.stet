// How clerks look after the cars in the pool.
import calls
import time { YearMonth }
import unicode
import server/backend { Staff, Tx }
import ../share/miles { Reading }
import ./calendar
import ./car { Car, CarName, Plate }
import ./state { State }

// A mistyped year would otherwise leave the clerk with hundreds of months to close.
const max_months_back = 12

pub data CarDetails { name: CarName, plate: Plate, first_month: YearMonth, first_reading: Reading }

// Returns the new car's id.
export mutation add(_clerk: Staff, edit db: State, edit tx: Tx, details: CarDetails) -> Text {
  CarDetails { name, plate, first_month, first_reading } = details
  id = tx.new_id()
  check_plate_is_free(db, id, plate)
  check_first_month(first_month, tx.now)
  db.cars.insert(id, Car { name, plate, first_month, first_reading })
  id
}

fn check_plate_is_free(db: State, id: Str, plate: Str) {
  for (other_id, other) in db.cars.all().to_list() {
    if other_id != id and plate_key(other.plate) == plate_key(plate) {
      fail calls.invalid("{other.name} already has that plate.", field: "plate")
    }
  }
}

// People write one plate in several ways.
fn plate_key(plate: Str) -> Text { unicode.lower(plate).replace(" ", "").replace("-", "") }

fn check_first_month(month: YearMonth, now: Moment) {
  if not (0 <= month.months_until(calendar.latest_month(now)) <= max_months_back) {
    fail calls.invalid("Choose this month, or one in the past year.", field: "first_month")
  }
}
