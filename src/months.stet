// How a clerk settles a car's month.
import calls { Edit }
import time { YearMonth }
import server/backend { Staff, Tx }
import ../share/miles { Reading }
import ../share/trip { Reason }
import ./chain_by_month
import ./clashes
import ./entry { Entry }
import ./readings
import ./state { State }

pub data EndReading { reading: Reading? }

// Records what the odometer showed at the month's end. Without that, nothing would reveal the miles
// that were driven after the last trip in the log.
export mutation set_end_reading(
  _clerk: Staff,
  edit db: State,
  edit tx: Tx,
  car_id: Text,
  month: YearMonth,
  change: Edit<EndReading>,
) -> EndReading {
  open = chain_by_month.of_open_month(db, car_id, month, tx.now)
  key = (car_id, month.last_day())
  entered = change.over(EndReading { reading: db.end_readings.get(key) })
  if entered.reading is some(reading) {
    if reading < open.first {
      fail calls.invalid("The month began at {open.first.with_commas()}.", field: "reading")
    }

    db.end_readings.put(key, reading)
  } else {
    db.end_readings.remove(key)
  }

  entered
}

pub data WriteOffDetails { start: Reading, end: Reading, reason: Reason }

// Writes off all or part of a gap. Returns the write-off's id.
export mutation write_off(
  _clerk: Staff,
  edit db: State,
  edit tx: Tx,
  car_id: Text,
  month: YearMonth,
  details: WriteOffDetails,
) -> Text {
  WriteOffDetails { start, end, reason } = details
  open = chain_by_month.of_open_month(db, car_id, month, tx.now)
  span = readings.span_between(start, end)
  if start < open.first or end > open.last {
    fail calls.invalid("Some of those miles aren't on this month's sheet.")
  }

  id = tx.new_id()
  entry = Entry {
    car_id,
    date: month.first_day(),
    span,
    kind: :write_off(reason),
    status: :accepted,
    clerk_id: tx.user_id,
  }

  db.check_is_open(entry)
  db.entries.insert(id, entry)
  clashes.check_takes_free_miles(db, id, entry)
  id
}

// This is for when the driver turns up after all. A write-off is never edited, so its id is enough
// to say what the clerk saw.
export mutation undo_write_off(_clerk: Staff, edit db: State, id: Text) {
  entry = db.entries.get(id) else return
  if entry.kind is :trip(_) { fail calls.forbidden("Only its driver can delete a trip.") }
  db.check_is_open(entry)
  db.entries.remove(id)
}
