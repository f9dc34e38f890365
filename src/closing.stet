// Closing a month, which is final.
import calls { Seen }
import time { YearMonth }
import server/backend { Staff, Tx }
import ../share/sheet_rows { Totals, add_up }
import ./access
import ./car { Closing }
import ./sheet
import ./sheets
import ./state { State }

// `seen` has the totals that the clerk is signing off.
export mutation close(
  staff: Staff,
  edit db: State,
  edit tx: Tx,
  car_id: Text,
  month: YearMonth,
  seen: Seen<Totals>,
) {
  var car = db.car(car_id)
  open = sheet.of_open_month(db, car_id, month, tx.now)
  obstacles = open.readiness(car, tx.now).obstacles()
  if not obstacles.is_empty() {
    fail calls.invalid("The month can't close: {obstacles.join(", ")}.")
  }

  seen.check_unchanged(add_up(sheets.rows_of(db, access.clerk(staff), car_id, open)))

  (first, last) = (car.open_reading(), open.last)
  car.closings.push(Closing { month, first, last, clerk_id: tx.user_id, at: tx.now })
  db.cars.put(car_id, car)

  // The checklist explains, but this proved test of the saved rows has the last word.
  if not db.is_settled(car_id, first, last) { panic("the checklist passed an unsettled month") }
}
