// The pool at a glance.
import time { YearMonth }
import server/backend { Now, User }
import ../share/readiness { Readiness }
import ../share/sheet_rows { Row }
import ./access { Viewer }
import ./car { Car }
import ./cars { CarDetails }
import ./chain_by_month
import ./sheets
import ./state { State }

pub data OpenMonth { month: YearMonth, rows: List<Row>, readiness: Readiness }

// `month` is the sheet to open first, which is the latest that has any miles.
pub data PoolCar {
  key id: Text,
  details: CarDetails,
  has_closed_month: Bool,
  open_reading: Int,
  odometer: Int,
  month: YearMonth,
  open_months: List<OpenMonth>,
}

export query overview(user: User, now: Now, db: State) -> List<PoolCar> {
  db.cars.all().to_list().map(((id, car)) => pool_car(db, access.viewer(user), id, car, now))
}

fn pool_car(db: State, viewer: Viewer, id: Str, car: Car, now: Moment) -> PoolCar {
  open = chain_by_month.open_sheets(db, id, now)
  PoolCar {
    id,
    details: cars.details_of(car),
    has_closed_month: not car.closings.is_empty(),
    open_reading: car.open_reading(),
    odometer: open.last()?.last else car.open_reading(),
    month: open.last_where(it => it.first < it.last)?.month
      else chain_by_month.months(car, now).last()
      else car.first_month,
    open_months: open.map(it => OpenMonth {
      month: it.month,
      rows: sheets.rows_of(db, viewer, id, it),
      readiness: it.readiness(car, now),
    }),
  }
}
