// What a clerk charges for each car's private miles.
import time { YearMonth }
import server/backend { Staff }
import ../share/money { Rate }
import ./state { State }

pub data RateChange { from: YearMonth, rate: Rate }

// Gives the oldest first.
export query list(_clerk: Staff, db: State, car_id: Text) -> List<RateChange> {
  saved = db.rates.all().under(car_id).to_list()
  saved.map((((_, day), rate)) => RateChange { from: day.year_month(), rate })
}

// The rate lasts until the car's next one.
export mutation set(_clerk: Staff, edit db: State, car_id: Text, change: RateChange) {
  _ = db.car(car_id)
  db.rates.put((car_id, change.from.first_day()), change.rate)
}
