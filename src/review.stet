// A clerk's decisions about trips. None of them can change what the driver entered.
import calls { Seen }
import server/backend { Staff, Tx }
import server/private_rows { Private }
import ../share/trip { Reason, TripVersion }
import ./access
import ./clashes
import ./entry { Entry }
import ./state { State }

export mutation accept(staff: Staff, edit db: State, edit tx: Tx, seen: Seen<TripVersion>) {
  seen.check_unchanged(access.clerk(staff).trip_line(db, seen.value.id).version)
  accept_trip(edit db, tx, seen.value.id)
}

// An accepted trip can be returned too, which is how a mistake is undone.
export mutation return_trip(
  staff: Staff,
  edit db: State,
  edit tx: Tx,
  seen: Seen<TripVersion>,
  reason: Reason,
) {
  id = seen.value.id
  seen.check_unchanged(access.clerk(staff).trip_line(db, id).version)
  entry = db.trip(id)
  db.check_is_open(entry)
  if entry.status is :returned {
    fail calls.invalid("That trip is already back with its driver.")
  }

  driver_id = entry.driver_id() else panic("State.trip refuses a write-off")
  db.entries.put(id, Entry { ..entry, status: :returned, clerk_id: tx.user_id })
  db.return_reasons.put((driver_id, id), Private(driver_id, Text(reason)))
}

fn accept_trip(edit db: State, tx: Tx, id: Str) {
  entry = db.trip(id)
  db.check_is_open(entry)
  if entry.status is not :waiting {
    fail calls.invalid("That trip isn't waiting for a decision.")
  }

  accepted = Entry { ..entry, status: :accepted, clerk_id: tx.user_id }
  db.entries.put(id, accepted)
  clashes.check_is_not_accepted_twice(db, id, accepted)
}
