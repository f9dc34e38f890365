// The rules about cars, and where their logs start and end.
import time { Date, YearMonth }
import server/saved_state { Tx }
import ../car { Car }
import ../state { State }
import ./closing_rules { is_closed_day }

pub fn check(before: State, after: State, edit tx: Tx, is_clerk: Bool) {
  kept_to_clerks = tx.keeps_rule(
    "only a clerk changes a car, a month-end reading or a rate",
    is_clerk or cars_are_untouched(before, after),
  )
  proved require kept_to_clerks

  kept_cars = tx.keeps_rule("a car is never deleted", cars_stay(before, after))
  proved require kept_cars

  kept_logs = tx.keeps_rule(
    "no miles are left outside their car's log",
    nothing_is_dated_outside_a_log(before, after) and logs_keep_their_miles(before, after),
  )
  proved require kept_logs

  kept_last_readings = tx.keeps_rule(
    "no log comes to end in a closed month that has no month-end reading",
    logs_end_with_a_reading(before, after),
  )
  proved require kept_last_readings
}

fn cars_are_untouched(before: State, after: State) -> Bool {
  after.cars.all_changes(before.cars, (_, _, _) => false)
    and after.end_readings.all_changes(before.end_readings, (_, _, _) => false)
    and after.rates.all_changes(before.rates, (_, _, _) => false)
}

fn cars_stay(before: State, after: State) -> Bool {
  after.cars.all_changes(before.cars, (_, _, car) => car is not none)
}

// Only the months of a car's log have sheets.
fn nothing_is_dated_outside_a_log(before: State, after: State) -> Bool {
  after.entries.all_changes(before.entries, (_, old_entry, new_entry) => {
    entry = new_entry else return true
    if old_entry is some(was) and was.holds_miles() and was.has_same_facts(entry) { return true }
    after.cars.get(entry.car_id) is some(car) and has_day(car, entry.date)
  })
    and after.end_readings.all_changes(before.end_readings, ((car_id, day), _, reading) => {
      reading is none or (after.cars.get(car_id) is some(car) and has_day(car, day))
    })
}

// Moving the start or the end of a log leaves out no trip, write-off or month-end reading.
fn logs_keep_their_miles(before: State, after: State) -> Bool {
  after.cars.all_changes(before.cars, (id, old_car, new_car) => {
    was = old_car else return true
    car = new_car else return true
    after.chain(id, 0).all(((_, entry)) => stays_in_log(was, car, entry.date, entry.span.start))
      and after.end_readings.all()
        .under(id)
        .to_list()
        .all(((key, reading)) => { stays_in_log(was, car, key.1, reading) })
  })
}

fn stays_in_log(was: Car, car: Car, day: Date, reading: Int) -> Bool {
  (has_day(car, day) and car.first_reading <= reading)
    or not (has_day(was, day) and was.first_reading <= reading)
}

fn has_day(car: Car, day: Date) -> Bool {
  car.first_month <= day.year_month() <= (car.last_month else day.year_month())
}

// No later sheet could show the miles after the last trip. A log that already ends that way may
// stay as it is.
fn logs_end_with_a_reading(before: State, after: State) -> Bool {
  after.cars.all_changes(before.cars, (id, _, _) => {
    month = unread_last_month(after, id) else return true
    unread_last_month(before, id) == month
  })
}

// Returns a car's last month, if that has closed with no month-end reading.
fn unread_last_month(db: State, car_id: Str) -> YearMonth? {
  month = try db.cars.get(car_id)?.last_month
  day = month.last_day()
  if is_closed_day(db, car_id, day) and not db.end_readings.has((car_id, day)) {
    month
  } else {
    none
  }
}
