// Works out a month's statement: all that's owed for the months that it covers, less all that's
// been charged. So nothing has to remember which amendments or months came after which statement.
import time { YearMonth }
import ../share/money { Charge, Rate }
import ../share/words { month_text }
import ./calendar
import ./car { Car, Closing }
import ./state { State }
import ./statement { Cover }

// The month that charging began in, or would if this one's statement were issued.
pub fn first_month(db: State, month: YearMonth) -> YearMonth {
  db.statements.all().keys().first()?.year_month() else month
}

// The month whose turn it is. Until the first statement, that can be any.
pub fn next_month(db: State) -> YearMonth? {
  latest = try db.statements.all().keys().last()
  latest.year_month().plus_months(1) else panic("an issued month is in the past")
}

// Says what stands between a month and its statement. The page lists it, and a refusal quotes it.
pub fn obstacles(db: State, month: YearMonth, now: Moment) -> List<Text> {
  (name, first) = (month_text(month), first_month(db, month))
  if db.statements.has(month.first_day()) { return ["{name} has already been issued"] }
  if month < first {
    return ["Statements began in {month_text(first)}, so {name} is never charged"]
  }

  if next_month(db) is some(next) and next != month {
    return ["{month_text(next)} has to be issued first"]
  }

  if not calendar.is_over(month, now) { return ["{name} isn't over yet"] }
  db.cars.all().to_list().flat_map(((id, car)) => missing_for(db, id, car, first, month))
}

fn missing_for(db: State, car_id: Str, car: Car, first: YearMonth, last: YearMonth) -> List<Text> {
  covered = calendar.months_between(first, last).filter(month => car.is_in_pool(month))
  open = covered.filter(month => car.closing(month) is none)
  unrated = covered.filter(month => db.rate(car_id, month) is none)
  var missing = List<Text>()
  if not open.is_empty() {
    missing.push("{car.name} hasn't closed {open.map(month_text).join(", ")}")
  }

  if not unrated.is_empty() {
    missing.push("{car.name} has no rate for {unrated.map(month_text).join(", ")}")
  }

  missing
}

// Returns the charges for a month's statement, which has to have no obstacles.
pub fn charges_due(db: State, month: YearMonth) -> List<Charge> {
  first = first_month(db, month)
  owed = db.cars.all().to_list().flat_map(((id, car)) => owed_for_car(db, id, car, first, month))
  charged = db.statements.all().to_list().flat_map(((_, statement)) => statement.charges)
  net(owed + charged.map(charge => Charge { ..charge, miles: -charge.miles }))
}

pub fn covers(db: State, month: YearMonth) -> List<Cover> {
  first = first_month(db, month)
  db.cars.all().to_list().filter_map(((car_id, car)) => {
    through = try car.closings.map(it => it.month).filter(it => first <= it <= month).max()
    Cover { car_id, through }
  })
}

fn owed_for_car(
  db: State,
  car_id: Str,
  car: Car,
  first: YearMonth,
  last: YearMonth,
) -> List<Charge> {
  car.closings.flat_map(closing => {
    if first <= closing.month <= last { owed_for_sheet(db, car_id, closing) } else { [] }
  })
}

fn owed_for_sheet(db: State, car_id: Str, closing: Closing) -> List<Charge> {
  rate = db.rate(car_id, closing.month) else panic("a missing rate is an obstacle")
  db.holdings(car_id, closing.first, closing.last)
    .filter(held => held.usage is :private)
    .map(held => {
      Charge {
        driver_id: held.driver_id,
        car_id,
        month: closing.month,
        rate,
        miles: held.span.miles(),
      }
    })
}

// Adds up the charges for each driver, car and month, and leaves out those that cancel.
fn net(charges: [Charge]) -> List<Charge> {
  var sums = Map<(Text, Text, YearMonth, Rate), Charge>()
  for charge in charges {
    key = (charge.driver_id, charge.car_id, charge.month, charge.rate)
    edit sum = sums.get_or_insert(key, Charge { ..charge, miles: 0 })
    sum.miles += charge.miles
  }

  sums.values()
    .filter(it => it.miles != 0)
    .sorted_by(it => (it.driver_id[..], it.month, it.car_id[..]))
}
