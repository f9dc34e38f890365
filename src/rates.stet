// What a clerk charges for each car's private miles.
import calls
import time { YearMonth }
import server/backend { Staff }
import ../share/money { Rate }
import ../share/words { month_text }
import ./state { State }

pub data RateChange { from: YearMonth, rate: Rate }

// Gives the oldest first.
export query list(_clerk: Staff, db: State, car_id: Text) -> List<RateChange> {
  saved = db.rates.all().under(car_id).to_list()
  saved.map((((_, day), rate)) => RateChange { from: day.year_month(), rate })
}

// The rate lasts until the car's next one.
export mutation set(_clerk: Staff, edit db: State, car_id: Text, change: RateChange) {
  car = db.car(car_id)
  if db.covered_through(car_id) is some(covered) and change.from <= covered {
    fail calls.invalid(
      "A statement has covered {month_text(covered)} for {car.name}. Choose a later month.",
      field: "from",
    )
  }

  db.rates.put((car_id, change.from.first_day()), change.rate)
}
