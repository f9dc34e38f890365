// What drivers do with their own trips.
part trips_truth

import calls { Edit, Seen }
import server/backend { Tx, User }
import server/private_rows { Private }
import ../share/miles { Span }
import ../share/trip { Split, TripDetails, TripLine, TripVersion, Usage }
import ../share/words { month_text, split_range_text }
import ./access
import ./calendar
import ./car { Car }
import ./clashes
import ./entry { Entry, Trip }
import ./readings
import ./state { State }
import ./waiting_limit

// Gives the newest first.
export query mine(user: User, db: State) -> List<TripLine> {
  viewer = access.viewer(user)
  ids = db.entries.all_with_key(it => it.driver, viewer.id).keys()
  lines = ids.map(id => viewer.trip_line(db, id))
  lines.sorted_by(line => (line.version.details.date, line.span.start)).reversed()
}

export query returned(user: User, db: State) -> List<TripLine> {
  viewer = access.viewer(user)
  all_returned = db.entries.all_by(it => it.returned).to_list()
  all_returned
    .filter(((_, entry)) => viewer.drove(entry))
    .map(((id, _)) => viewer.trip_line(db, id))
}

// A trip may overlap another, since it could be the other one that's wrong. Returns its id.
export mutation log(
  _user: User,
  edit db: State,
  edit tx: Tx,
  car_id: Text,
  details: TripDetails,
) -> Text {
  claim if succeeds {
    is_saved(db, result, tx.user_id, car_id, details, is_claim: false)
  }

  entry = own_trip(db, tx, car_id, details, is_claim: false)
  add(edit db, edit tx, entry, details.note)
}

// Logs a trip in all or part of a gap, unless someone has taken any of those miles first.
export mutation claim_gap(
  _user: User,
  edit db: State,
  edit tx: Tx,
  car_id: Text,
  details: TripDetails,
) -> Text {
  claim if succeeds {
    is_saved(db, result, tx.user_id, car_id, details, is_claim: true)
  }

  // It gets no mile that's in a closed month, or that anyone has in an open one.
  claim if succeeds { are_free(old db, car_id, details) }

  // A valid claim to free miles is never refused, if its driver has room for it.
  claim if (old db).cars.row(car_id) is some(car)
      and checked_span(car, details, tx.now) succeeds
      and are_free(old db, car_id, details)
      and (old db).count_waiting(tx.user_id) < 500 {
    succeeds
  }

  entry = own_trip(db, tx, car_id, details, is_claim: true)
  add(edit db, edit tx, entry, details.note)
}

// This also sends a returned trip to the clerk again, even if nothing in it has changed.
export mutation correct(
  user: User,
  edit db: State,
  edit tx: Tx,
  id: Text,
  change: Edit<TripDetails>,
) -> TripDetails {
  claim if succeeds {
    (old db).entries.row(id) is some(was)
      and is_saved(db, id, tx.user_id, was.car_id, result, was.is_claim())
  }

  // A valid correction is refused just when a claim would gain a mile that someone has, or its
  // driver has no room for a returned trip.
  claim if access.trip_to_change(old db, tx, id) returns was
      and access.viewer(user).trip_line(old db, id) returns shown
      and change.over(shown.version.details) returns wanted
      and own_trip(old db, tx, was.car_id, wanted, was.is_claim()) succeeds {
    fails
      == ((was.is_claim() and gains_a_taken_mile(old db, was, wanted))
        or (was.status is :returned and (old db).count_waiting(tx.user_id) >= 500))
  }

  viewer = access.viewer(user)
  saved = access.trip_to_change(db, tx, id)
  line = viewer.trip_line(db, id)
  details = change.over(line.version.details)
  entry = own_trip(db, tx, saved.car_id, details, line.is_claim)
  if saved.status is :returned { waiting_limit.check_has_room(db, tx.user_id) }
  db.entries.put(id, entry)
  clashes.check_takes_free_miles(db, id, entry, earlier: saved)
  save_note(edit db, tx, id, details.note)
  db.return_reasons.remove((tx.user_id, id))
  details
}

// The first part keeps the trip's id, and this returns the second's. They take no new miles, so
// even a claim isn't tested for clashes.
export mutation split(
  user: User,
  edit db: State,
  edit tx: Tx,
  seen: Seen<TripVersion>,
  how: Split,
) -> Text {
  spec trip_id = seen.value.id

  // The caller's waiting trip, as they saw it, becomes the two that they asked for.
  claim if succeeds {
    spec shown = seen.value.details
    (old db).entries.row(trip_id) is some(was)
      and is_saved(old db, trip_id, tx.user_id, was.car_id, shown, was.is_claim())
      and is_saved(
        db,
        trip_id,
        tx.user_id,
        was.car_id,
        TripDetails { ..shown, end: how.at, usage: how.first },
        was.is_claim(),
      )
      and is_saved(
        db,
        result,
        tx.user_id,
        was.car_id,
        TripDetails { ..shown, start: how.at, usage: how.second },
        was.is_claim(),
      )
  }

  // No mile is gained, lost or in both parts, and no other trip changes.
  claim if succeeds {
    (old db).entries.row(trip_id) is some(was)
      and (old db).entries.row(result) is none
      and db.entries.row(trip_id) is some(first)
      and db.entries.row(result) is some(second)
      and every mile: Int {
        was.span.has(mile) == (first.span.has(mile) or second.span.has(mile))
          and not (first.span.has(mile) and second.span.has(mile))
      }
  }

  claim if succeeds {
    every other_id: Text {
      other_id == trip_id
        or other_id == result
        or identical(db.entries.row(other_id), (old db).entries.row(other_id))
    }
  }

  // A refused split has changed nothing, even before the store undoes it.
  claim if fails { identical(db, old db) }

  // A valid split is never refused, even for an overlap, if its driver has room for it.
  claim if (old db).entries.row(trip_id) is some(was)
      and was.driver_id() == tx.user_id
      and was.status is :waiting
      and access.viewer(user).trip_line(old db, trip_id) returns shown
      and shown.version == seen.value
      and own_trip(old db, tx, was.car_id, shown.version.details, was.is_claim()) succeeds
      and was.span.start < how.at < was.span.end
      and (old db).count_waiting(tx.user_id) < 500 {
    succeeds
  }

  id = seen.value.id
  saved = access.trip_to_split(db, tx, id)
  line = access.viewer(user).trip_line(db, id)
  seen.check_unchanged(line.version)
  (early, late) =
    saved.span.split_at(how.at) else fail calls.invalid(split_range_text(saved.span), field: "at")

  whole = line.version.details
  first = own_trip(db, tx, saved.car_id, part(whole, early, how.first), line.is_claim)
  second = own_trip(db, tx, saved.car_id, part(whole, late, how.second), line.is_claim)
  waiting_limit.check_has_room(db, tx.user_id)

  second_id = tx.new_id()
  db.entries.insert(second_id, second)
  db.entries.put(id, first)
  save_note(edit db, tx, second_id, whole.note)
  second_id
}

fn part(whole: TripDetails, span: Span, usage: Usage) -> TripDetails {
  TripDetails { ..whole, start: span.start, end: span.end, usage }
}

export mutation delete(user: User, edit db: State, edit tx: Tx, seen: Seen<TripVersion>) {
  (viewer, id) = (access.viewer(user), seen.value.id)
  _ = access.trip_to_change(db, tx, id)
  seen.check_unchanged(viewer.trip_line(db, id).version)
  db.entries.remove(id)
  db.notes.remove((tx.user_id, id))
  db.return_reasons.remove((tx.user_id, id))
}

fn add(edit db: State, edit tx: Tx, entry: Entry, note: Str) -> Text {
  waiting_limit.check_has_room(db, tx.user_id)
  id = tx.new_id()
  db.entries.insert(id, entry)
  clashes.check_takes_free_miles(db, id, entry)
  save_note(edit db, tx, id, note)
  id
}

fn save_note(edit db: State, tx: Tx, id: Str, note: Str) {
  db.notes.put((tx.user_id, id), Private(tx.user_id, Text(note)))
}

// Makes a trip in the caller's name, which waits for the clerk.
fn own_trip(db: State, tx: Tx, car_id: Str, details: TripDetails, is_claim: Bool) -> Entry {
  span = checked_span(db.car(car_id), details, tx.now)
  trip = Trip { driver_id: tx.user_id, usage: details.usage, is_claim }
  Entry { car_id, date: details.date, span, kind: :trip(trip) }
}

// Refuses readings or a date that the car's log can't take.
fn checked_span(car: Car, details: TripDetails, now: Moment) -> Span {
  TripDetails { date, start, end, .. } = details
  span = readings.span_between(start, end)
  if date > calendar.latest_day(now) {
    fail calls.invalid("That day hasn't come yet.", field: "date")
  }

  if start < car.first_reading {
    fail calls.invalid(
      "This car's log starts at {car.first_reading.with_commas()}.",
      field: "start",
    )
  }

  if date.year_month() < car.first_month {
    fail calls.invalid("This car's log starts in {month_text(car.first_month)}.", field: "date")
  }

  if car.last_month is some(last_month) and date.year_month() > last_month {
    fail calls.invalid("This car's log ended in {month_text(last_month)}.", field: "date")
  }

  if start < car.open_reading() {
    fail calls.invalid(
      "The miles up to {car.open_reading().with_commas()} are in a closed month.",
      field: "start",
    )
  }

  if car.closing(date.year_month()) is not none {
    fail calls.invalid(
      "{month_text(date.year_month())} is closed. Choose a later day, and put the real one in the note.",
      field: "date",
    )
  }

  span
}
