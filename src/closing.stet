// Closing a month, which is final.
import calls { Seen }
import time { YearMonth }
import server/backend { Staff, Tx }
import ../share/sign_off { SignOff }
import ./access
import ./car { Closing }
import ./chain_by_month { Sheet }
import ./rules/closing_rules
import ./sheets
import ./state { State }

export mutation close(
  staff: Staff,
  edit db: State,
  edit tx: Tx,
  car_id: Text,
  month: YearMonth,
  seen: Seen<SignOff>,
) {
  var car = db.car(car_id)
  open = chain_by_month.of_open_month(db, car_id, month, tx.now)
  obstacles = open.readiness(car, tx.now).obstacles()
  if not obstacles.is_empty() {
    fail calls.invalid("The month can't close: {obstacles.join(", ")}.")
  }

  clerk = access.clerk(staff)
  seen.check_unchanged(
    SignOff(
      (open.first, open.last),
      open.end_reading,
      sheets.rows_of(db, clerk, car_id, open),
      sheets.returned_in(db, clerk, car_id, open),
    )
  )

  (first, last) = (car.open_reading(), open.last)
  car.closings.push(Closing { month, first, last, clerk_id: tx.user_id, at: tx.now })
  db.cars.put(car_id, car)
  proof keeps_the_end(old db, db, car_id, open)

  // The checklist explains, but this proved test of the saved rows has the last word.
  if not db.is_settled(car_id, first, last) { panic("the checklist passed an unsettled month") }
}

// A sheet with no overlaps ends where the rule says, which reads the open entries afresh.
proof fn keeps_the_end(before: State, after: State, car_id: Str, ready: Sheet) {
  require identical(before.entries, after.entries)
  require ready.is_from(before, car_id) and ready.ends_right(before, car_id)
  require every j, (_, later) in ready.entries {
    every i in 0..j { ready.entries[i].1.span.end <= later.span.start }
  }

  require ready.first == before.open_reading(car_id)

  spec end_reading = before.end_readings.row((car_id, ready.month.last_day())) else 0
  spec reread = after.chain(car_id, ready.first)
  claim closing_rules.is_the_end(ready.last, ready.month, end_reading, reread)

  spec open = before.chain(car_id, ready.first)

  prove every (_, entry) in reread {
    any (_, same) in open { same == entry }
  }

  prove every (_, entry) in reread {
    entry.span.start >= ready.last or any (_, same) in ready.entries { same == entry }
  }
}
