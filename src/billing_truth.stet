// What each driver owes, stated as plainly as it can be. Only claims use this, and it shares no
// sums with the code that makes a statement.
part of billing

// A driver's totals over all the statements.
pub spec fn charged_to(db: State, driver_id: Str) -> Int {
  db.statements.entries().sum(it => pence_of(it.1.charges, driver_id))
}

// Their private miles in the closed months from `first` to `last`, as amended, at those months'
// rates.
pub spec fn owed_by(db: State, driver_id: Str, first: YearMonth, last: YearMonth) -> Int {
  db.cars.entries().sum(((car_id, car)) => owed_in_car(db, driver_id, car_id, car, first, last))
}

spec fn owed_in_car(
  db: State,
  driver_id: Str,
  car_id: Str,
  car: Car,
  first: YearMonth,
  last: YearMonth,
) -> Int {
  car.closings.sum(closing => {
    if first <= closing.month <= last { owed_on_sheet(db, driver_id, car_id, closing) } else { 0 }
  })
}

spec fn owed_on_sheet(db: State, driver_id: Str, car_id: Str, closing: Closing) -> Int {
  private_miles(db, driver_id, car_id, closing.first, closing.last)
    * (db.rate(car_id, closing.month) else 0)
}

pub spec fn private_miles(db: State, driver_id: Str, car_id: Str, first: Int, last: Int) -> Int {
  db.chain(car_id, first, last).sum(it => driven(db, driver_id, it.0, it.1))
    + db.standing(car_id, first, last).sum(it => taken_over(db, driver_id, it.0, it.1))
}

pub spec fn driven(db: State, driver_id: Str, id: Text, entry: Entry) -> Int {
  :trip(trip) = entry.kind else return 0
  if trip.driver_id == driver_id and is_private(db, id, trip.usage) {
    entry.span.miles()
  } else {
    0
  }
}

pub spec fn taken_over(db: State, driver_id: Str, id: Text, amendment: Amendment) -> Int {
  if amendment.kind is not :takeover or amendment.outcome is not :approved { return 0 }
  if amendment.driver_id == driver_id and is_private(db, id, amendment.usage) {
    amendment.span.miles()
  } else {
    0
  }
}

// Each approved switch turns the miles over.
spec fn is_private(db: State, id: Text, at_first: Usage) -> Bool {
  (at_first is :private) != (db.count_approved_switches(id) % 2 == 1)
}

// Whether a car has closed, and has a rate for, each of its months from `first` to `last`.
spec fn is_ready(db: State, car_id: Str, car: Car, first: YearMonth, last: YearMonth) -> Bool {
  every month: YearMonth {
    if first <= month <= last and car.is_in_pool(month) {
      car.has_closed(month) and db.rate(car_id, month) is not none
    }
  }
}
