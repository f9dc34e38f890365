// A clerk's decisions about trips and amendments. None of them can change what the driver entered.
import calls { Seen }
import server/backend { Staff, Tx }
import server/private_rows { Private }
import ../share/trip { Reason, TripVersion }
import ./access
import ./amendment { Amendment }
import ./clashes
import ./entry { Entry }
import ./state { State }

export mutation accept(staff: Staff, edit db: State, edit tx: Tx, seen: Seen<TripVersion>) {
  seen.check_unchanged(access.clerk(staff).trip_line(db, seen.value.id).version)
  accept_trips(edit db, tx, [seen.value.id])
}

// If any of the trips can't be accepted, none is.
export mutation accept_all(
  staff: Staff,
  edit db: State,
  edit tx: Tx,
  seen: Seen<List<TripVersion>>,
) {
  seen.check_unchanged(
    seen.value.map(trip => access.clerk(staff).trip_line(db, trip.id).version),
    message: "One of those trips has changed since you selected it, so none was accepted.",
  )

  accept_trips(edit db, tx, seen.value.map(trip => trip.id))
}

// An accepted trip can be returned too, which is how a mistake is undone.
export mutation return_trip(
  staff: Staff,
  edit db: State,
  edit tx: Tx,
  seen: Seen<TripVersion>,
  reason: Reason,
) {
  id = seen.value.id
  seen.check_unchanged(access.clerk(staff).trip_line(db, id).version)
  entry = db.trip(id)
  db.check_is_open(entry)
  if entry.status is :returned {
    fail calls.invalid("That trip is already back with its driver.")
  }

  driver_id = entry.driver_id() else panic("State.trip refuses a write-off")
  db.entries.put(id, Entry { ..entry, status: :returned, clerk_id: tx.user_id })
  db.return_reasons.put((driver_id, id), Private(driver_id, Text(reason)))
}

// An amendment is never edited, so its id is enough to say what the clerk saw.
export mutation approve(_clerk: Staff, edit db: State, edit tx: Tx, id: Text) {
  amendment = waiting_amendment(db, id)
  db.amendments.put(id, Amendment { ..amendment, outcome: :approved, clerk_id: tx.user_id })
}

export mutation decline(_clerk: Staff, edit db: State, edit tx: Tx, id: Text, reason: Reason) {
  amendment = waiting_amendment(db, id)
  db.amendments.put(id, Amendment { ..amendment, outcome: :declined, clerk_id: tx.user_id })
  db.decline_reasons.put((amendment.driver_id, id), Private(amendment.driver_id, Text(reason)))
}

fn waiting_amendment(db: State, id: Str) -> Amendment {
  amendment = db.amendment(id)
  if amendment.outcome is not :waiting {
    fail calls.invalid("That request has already been {amendment.outcome.name}.")
  }

  amendment
}

fn accept_trips(edit db: State, tx: Tx, ids: [Text]) {
  for id in ids {
    invariant every other_id: Text {
      identical(db.entries.row(other_id), (old db).entries.row(other_id))
        or (ids.has(other_id) and is_newly_accepted(old db, db, other_id))
    }

    entry = db.trip(id)
    db.check_is_open(entry)
    if entry.status is not :waiting {
      fail calls.invalid("That trip isn't waiting for a decision.")
    }

    db.entries.put(id, Entry { ..entry, status: :accepted, clerk_id: tx.user_id })
  }

  for done, id in ids {
    invariant every i in 0..done {
      db.entries.row(ids[i]) is some(entry)
        and db.rival(ids[i], entry.car_id, entry.span, :accepted) is none
    }

    clashes.check_is_not_accepted_twice(db, id, db.trip(id))
  }
}

spec fn is_newly_accepted(before: State, after: State, id: Str) -> Bool {
  before.entries.row(id) is some(was)
    and after.entries.row(id) is some(now)
    and (was.status, now.status) is (:waiting, :accepted)
    and was.has_same_facts(now)
}
