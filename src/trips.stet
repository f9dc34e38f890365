// What drivers do with their own trips.
import calls { Edit, Seen }
import server/backend { Tx, User }
import server/private_rows { Private }
import ../share/miles { Span }
import ../share/trip { TripDetails, TripLine, TripVersion }
import ../share/words { month_text }
import ./access
import ./calendar
import ./car { Car }
import ./clashes
import ./entry { Entry, Trip }
import ./state { State }

// Gives the newest first.
export query mine(user: User, db: State) -> List<TripLine> {
  viewer = access.viewer(user)
  ids = db.entries.all_with_key(it => it.driver, viewer.id).keys()
  lines = ids.map(id => viewer.trip_line(db, id))
  lines.sorted_by(line => (line.version.details.date, line.span.start)).reversed()
}

export query returned(user: User, db: State) -> List<TripLine> {
  viewer = access.viewer(user)
  all_returned = db.entries.all_by(it => it.returned).to_list()
  all_returned
    .filter(((_, entry)) => viewer.drove(entry))
    .map(((id, _)) => viewer.trip_line(db, id))
}

// A trip may overlap another, since it could be the other one that's wrong. Returns its id.
export mutation log(
  _user: User,
  edit db: State,
  edit tx: Tx,
  car_id: Text,
  details: TripDetails,
) -> Text {
  entry = own_trip(db, tx, car_id, details, is_claim: false)
  add(edit db, edit tx, entry, details.note)
}

// Logs a trip in all or part of a gap, unless someone has taken any of those miles first.
export mutation claim_gap(
  _user: User,
  edit db: State,
  edit tx: Tx,
  car_id: Text,
  details: TripDetails,
) -> Text {
  entry = own_trip(db, tx, car_id, details, is_claim: true)
  add(edit db, edit tx, entry, details.note)
}

// This also sends a returned trip to the clerk again, even if nothing in it has changed.
export mutation correct(
  user: User,
  edit db: State,
  edit tx: Tx,
  id: Text,
  change: Edit<TripDetails>,
) -> TripDetails {
  viewer = access.viewer(user)
  saved = access.trip_to_change(db, tx, id)
  line = viewer.trip_line(db, id)
  details = change.over(line.version.details)
  entry = own_trip(db, tx, saved.car_id, details, line.is_claim)
  db.entries.put(id, entry)
  if entry.takes_from_gap(saved) { clashes.check_is_unclaimed(db, id, entry) }
  save_note(edit db, tx, id, details.note)
  db.return_reasons.remove((tx.user_id, id))
  details
}

export mutation delete(user: User, edit db: State, edit tx: Tx, seen: Seen<TripVersion>) {
  (viewer, id) = (access.viewer(user), seen.value.id)
  _ = access.trip_to_change(db, tx, id)
  seen.check_unchanged(viewer.trip_line(db, id).version)
  db.entries.remove(id)
  db.notes.remove((tx.user_id, id))
  db.return_reasons.remove((tx.user_id, id))
}

fn add(edit db: State, edit tx: Tx, entry: Entry, note: Str) -> Text {
  id = tx.new_id()
  db.entries.insert(id, entry)
  if entry.takes_from_gap(none) { clashes.check_is_unclaimed(db, id, entry) }
  save_note(edit db, tx, id, note)
  id
}

fn save_note(edit db: State, tx: Tx, id: Str, note: Str) {
  db.notes.put((tx.user_id, id), Private(tx.user_id, Text(note)))
}

// Makes a trip in the caller's name, which waits for the clerk.
fn own_trip(db: State, tx: Tx, car_id: Str, details: TripDetails, is_claim: Bool) -> Entry {
  span = checked_span(db.car(car_id), details, tx.now)
  trip = Trip { driver_id: tx.user_id, usage: details.usage, is_claim }
  Entry { car_id, date: details.date, span, kind: :trip(trip) }
}

// Refuses readings or a date that the car's log can't take.
fn checked_span(car: Car, details: TripDetails, now: Moment) -> Span {
  TripDetails { date, start, end, .. } = details
  if end <= start {
    fail calls.invalid("The end reading has to be higher than the start.", field: "end")
  }

  if date > calendar.latest_day(now) {
    fail calls.invalid("That day hasn't come yet.", field: "date")
  }

  if start < car.first_reading {
    fail calls.invalid(
      "This car's log starts at {car.first_reading.with_commas()}.",
      field: "start",
    )
  }

  if date.year_month() < car.first_month {
    fail calls.invalid("This car's log starts in {month_text(car.first_month)}.", field: "date")
  }

  if car.last_month is some(last_month) and date.year_month() > last_month {
    fail calls.invalid("This car's log ended in {month_text(last_month)}.", field: "date")
  }

  if start < car.open_reading() {
    fail calls.invalid(
      "The miles up to {car.open_reading().with_commas()} are in a closed month.",
      field: "start",
    )
  }

  if car.closing(date.year_month()) is not none {
    fail calls.invalid(
      "{month_text(date.year_month())} is closed. Choose a later day, and put the real one in the note.",
      field: "date",
    )
  }

  Span { start, end }
}
