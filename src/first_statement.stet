// Where statements begin. The clerk chooses the first one's month, and no earlier one is ever
// charged. Every later one has to be issued in turn, so some car's log has to have begun by then.
import calls
import time { Date, YearMonth }
import ../share/words { month_text }
import ./state { State }

// Returns the first statement's month, once there is one.
fn issued_for(db: State) -> YearMonth? { db.statements.all().keys().first()?.year_month() }

// The month that charging began in, or would if this one's statement were issued.
pub fn charged_from(db: State, month: YearMonth) -> YearMonth {
  claim if db.statements.size() == 0 {
    result == month
  } else {
    any first: Date {
      db.statements.row(first) is not none and result == first.year_month() and every day: Date {
        if day < first { db.statements.row(day) is none }
      }
    }
  }

  issued_for(db) else month
}

// Says why a month is too early for a statement, if it is.
pub fn too_early(db: State, month: YearMonth) -> Text? {
  if issued_for(db) is some(first) {
    if first <= month { return none }
    return "Statements began in {month_text(first)}, so {month_text(month)} is never charged"
  }

  earliest = db.earliest_log() else return "There's no first statement until a car has been added"
  if earliest <= month { return none }
  "The first statement can't be before {month_text(earliest)}, when the earliest car's log begins"
}

// Returns whether statements could begin with this month's.
pub fn may_be_for(db: State, month: YearMonth) -> Bool {
  db.statements.size() == 0 and too_early(db, month) is none
}

// Refuses to move the start of a car's log past the first statement, unless another car's begins by
// then. A log that already begins after it can move freely.
pub fn check_log_may_move(db: State, car_id: Str, from: YearMonth, to: YearMonth) {
  first = issued_for(db) else return
  if first < from or to <= first { return }
  if db.cars.all().to_list().any(((id, other)) => id != car_id and other.first_month <= first) {
    return
  }

  fail calls.invalid(
    "Statements began in {month_text(first)}, so a car's log has to begin by then.",
    field: "first_month",
  )
}
