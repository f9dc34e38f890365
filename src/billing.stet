// Works out a month's statement: all that's owed for the months that it covers, less all that's
// been charged. So nothing has to remember which amendments or months came after which statement.
part billing_truth

import time { Date, YearMonth }
import ../share/money { Charge, Rate, pence_of }
import ../share/trip { Usage }
import ../share/words { month_text }
import ./amendment { Amendment }
import ./calendar
import ./car { Car, Closing }
import ./entry { Entry }
import ./first_statement
import ./state { State }
import ./statement { Cover }

// The month whose turn it is. Until the first statement, the clerk chooses.
pub fn next_month(db: State) -> YearMonth? {
  latest = try db.statements.all().keys().last()
  latest.year_month().plus_months(1) else panic("an issued month is in the past")
}

// Says what stands between a month and its statement. The page lists it, and a refusal quotes it.
pub fn obstacles(db: State, month: YearMonth, now: Moment) -> List<Text> {
  claim if result.is_empty() {
    month < time.date(now).year_month() and db.statements.row(month.first_day()) is none
  }

  // Unless it's the first, the month before it has a statement.
  claim if result.is_empty() and db.statements.size() > 0 {
    any day: Date {
      db.statements.row(day) is not none and day.year_month().plus_months(1) == month
    }
  }

  claim if result.is_empty() {
    every id: Text {
      if db.cars.row(id) is some(car) {
        is_ready(db, id, car, first_statement.charged_from(db, month), month)
      }
    }
  }

  (name, first) = (month_text(month), first_statement.charged_from(db, month))
  if db.statements.has(month.first_day()) { return ["{name} has already been issued"] }
  if first_statement.too_early(db, month) is some(reason) { return [reason] }
  if next_month(db) is some(next) and next != month {
    return ["{month_text(next)} has to be issued first"]
  }

  if not calendar.is_over(month, now) { return ["{name} isn't over yet"] }
  db.cars.all().to_list().flat_map(((id, car)) => missing_for(db, id, car, first, month))
}

fn missing_for(db: State, car_id: Str, car: Car, first: YearMonth, last: YearMonth) -> List<Text> {
  claim result.is_empty() == is_ready(db, car_id, car, first, last)

  covered = calendar.months_between(first, last).filter(month => car.is_in_pool(month))
  open = covered.filter(month => car.closing(month) is none)
  unrated = covered.filter(month => db.rate(car_id, month) is none)
  var missing = List<Text>()
  if not open.is_empty() {
    missing.push("{car.name} hasn't closed {open.map(month_text).join(", ")}")
  }

  if not unrated.is_empty() {
    missing.push("{car.name} has no rate for {unrated.map(month_text).join(", ")}")
  }

  missing
}

// Returns the charges for a month's statement, which has to have no obstacles.
pub fn charges_due(db: State, month: YearMonth) -> List<Charge> {
  claim every driver_id: Text {
    charged_to(db, driver_id) + pence_of(result, driver_id)
      == owed_by(db, driver_id, first_statement.charged_from(db, month), month)
  }

  first = first_statement.charged_from(db, month)
  var balance = List<Charge>()
  cars = db.cars.all().to_list()
  for done, (car_id, car) in cars {
    invariant every driver_id: Text {
      pence_of(balance, driver_id)
        == cars[..done].sum(((id, it)) => owed_in_car(db, driver_id, id, it, first, month))
    }

    balance += owed_for_car(db, car_id, car, first, month)
  }

  net(balance + undoing_all(db))
}

// Returns the opposite of each charge that's on a statement.
fn undoing_all(db: State) -> List<Charge> {
  claim every driver_id: Text { pence_of(result, driver_id) == -charged_to(db, driver_id) }

  var undoing = List<Charge>()
  statements = db.statements.all().to_list()
  for done, (_, statement) in statements {
    invariant every driver_id: Text {
      pence_of(undoing, driver_id)
        == -statements[..done].sum(it => pence_of(it.1.charges, driver_id))
    }

    undoing += opposites(statement.charges)
  }

  undoing
}

fn opposites(charges: [Charge]) -> List<Charge> {
  claim every driver_id: Text { pence_of(result, driver_id) == -pence_of(charges, driver_id) }

  charges.map(charge => Charge { ..charge, miles: -charge.miles })
}

pub fn covers(db: State, month: YearMonth) -> List<Cover> {
  claim every id: Text {
    if db.cars.row(id) is some(car) {
      every closing in car.closings {
        if first_statement.charged_from(db, month) <= closing.month <= month {
          any cover in result { cover.car_id == id and closing.month <= cover.through }
        }
      }
    }
  }

  first = first_statement.charged_from(db, month)
  db.cars.all().to_list().filter_map(((car_id, car)) => {
    through = try car.closings.map(it => it.month).filter(it => first <= it <= month).max()
    Cover { car_id, through }
  })
}

fn owed_for_car(
  db: State,
  car_id: Str,
  car: Car,
  first: YearMonth,
  last: YearMonth,
) -> List<Charge> {
  claim every driver_id: Text {
    pence_of(result, driver_id) == owed_in_car(db, driver_id, car_id, car, first, last)
  }

  var owed = List<Charge>()
  for done, closing in car.closings {
    invariant every driver_id: Text {
      pence_of(owed, driver_id) == car.closings[..done].sum(it => {
        if first <= it.month <= last { owed_on_sheet(db, driver_id, car_id, it) } else { 0 }
      })
    }

    if first <= closing.month <= last { owed += owed_for_sheet(db, car_id, closing) }
  }

  owed
}

fn owed_for_sheet(db: State, car_id: Str, closing: Closing) -> List<Charge> {
  claim every driver_id: Text {
    pence_of(result, driver_id) == owed_on_sheet(db, driver_id, car_id, closing)
  }

  rate = db.rate(car_id, closing.month) else panic("a missing rate is an obstacle")
  holdings = db.holdings(car_id, closing.first, closing.last)
  var owed = List<Charge>()
  for done, held in holdings {
    invariant every driver_id: Text {
      pence_of(owed, driver_id) == holdings[..done].sum(it => it.private_miles_of(driver_id)) * rate
    }

    if held.usage is not :private { continue }
    owed.push(Charge {
      driver_id: held.driver_id,
      car_id,
      month: closing.month,
      rate,
      miles: held.span.miles(),
    })
  }

  owed
}

// Adds up the charges for each driver, car and month, and leaves out those that cancel.
fn net(charges: [Charge]) -> List<Charge> {
  claim every driver_id: Text { pence_of(result, driver_id) == pence_of(charges, driver_id) }

  var sums = Map<Account, Charge>()
  for done, charge in charges {
    invariant every key, sum in sums { key == account_of(sum) }
    invariant every driver_id: Text {
      pence_of(sums.values(), driver_id) == pence_of(charges[..done], driver_id)
    }

    add_to(edit sums, charge)
  }

  sums.values()
    .filter(it => it.miles != 0)
    .sorted_by(it => (it.driver_id[..], it.month, it.car_id[..]))
}

data Account { driver_id: Text, car_id: Text, month: YearMonth, rate: Rate }

fn account_of(charge: Charge) -> Account {
  Charge { driver_id, car_id, month, rate, .. } = charge
  Account { driver_id, car_id, month, rate }
}

fn add_to(edit sums: Map<Account, Charge>, charge: Charge) {
  proved require every key, sum in sums { key == account_of(sum) }
  claim every key, sum in sums { key == account_of(sum) }
  claim every driver_id: Text {
    pence_of(sums.values(), driver_id)
      == pence_of((old sums).values(), driver_id) + charge.pence_for(driver_id)
  }

  spec before = sums
  miles = sums.get(account_of(charge))?.miles else 0
  sums[account_of(charge)] = Charge { ..charge, miles: miles + charge.miles }

  spec was = Charge { ..charge, miles }
  spec now = Charge { ..charge, miles: miles + charge.miles }
  prove every driver_id: Text {
    now.pence_for(driver_id) == was.pence_for(driver_id) + charge.pence_for(driver_id)
  }

  prove every driver_id: Text {
    pence_of(sums.values(), driver_id)
      == pence_of(before.values(), driver_id) + now.pence_for(driver_id) - was.pence_for(driver_id)
  } by {
    map_sum_with(before.entry_list(), account_of(charge), now, it => it.value.pence_for(driver_id))
  }
}
