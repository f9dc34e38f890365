// The rules that every change has to pass, whichever mutation made it. `State.rules` names them.
import time { Date, YearMonth }
import ./calendar
import ./car { Car, Closing }
import ./entry { Entry }
import ./spelling
import ./state { State }

// This only tests a name as it's given, so two people who already share one can go on working.
pub fn names_differ(before: State, after: State) -> Bool {
  after.names.all_new_values(
    before.names,
    name => spelling.name_key(name),
    key => after.names.all().values().count(name => spelling.name_key(name) == key) == 1,
  )
}

// Likewise for two cars that already share one.
pub fn plates_differ(before: State, after: State) -> Bool {
  after.cars.all_new_values(
    before.cars,
    car => spelling.plate_key(car.plate),
    key => after.cars.all().values().count(car => spelling.plate_key(car.plate) == key) == 1,
  )
}

// One that an earlier build saved can stay as it is.
pub fn names_and_plates_are_legible(before: State, after: State) -> Bool {
  after.names.all_new_values(before.names, name => name, name => spelling.is_legible(name))
    and after.cars.all_new_values(
      before.cars,
      car => car.plate,
      plate => spelling.is_legible(plate),
    )
}

// Anyone else can only give a trip a new status.
pub fn only_own_trips(before: State, after: State, user_id: Str) -> Bool {
  after.entries.all_changes(before.entries, (_, old_entry, new_entry) => {
    if old_entry is some(was) and new_entry is some(now) and was.has_same_facts(now) { return true }

    not (old_entry?.kind is some(:trip(old_trip)) and old_trip.driver_id != user_id)
      and not (new_entry?.kind is some(:trip(new_trip)) and new_trip.driver_id != user_id)
  })
}

pub fn only_own_notes(before: State, after: State, user_id: Str) -> Bool {
  after.notes.all_changes(before.notes, (key, _, note) => {
    key.0 == user_id and (note is none or note?.owner == user_id)
  })
}

// Its owner can read it, so that has to be the trip's driver.
pub fn reasons_go_to_their_drivers(before: State, after: State) -> Bool {
  after.return_reasons.all_changes(before.return_reasons, ((driver_id, trip_id), _, new_reason) => {
    reason = new_reason else return true
    reason.owner == driver_id
      and after.entries.get(trip_id)?.kind is some(:trip(trip))
      and trip.driver_id == driver_id
  })
}

// A claim may keep the miles that it had, even if someone has logged a trip over them since, and
// even if it's split.
pub fn gaps_are_filled_once(before: State, after: State) -> Bool {
  after.entries.all_changes(before.entries, (id, old_entry, new_entry) => {
    entry = new_entry else return true
    entry.taken_from_gaps(old_entry).all(span => after.rival(id, entry.car_id, span, :all) is none)
      or (old_entry is none and is_split_from_a_claim(before, after, id, entry))
  })
}

// Whether a new entry has just the miles that its driver's claim has given up from its end. Nothing
// else may change, so those miles can't be handed on twice.
fn is_split_from_a_claim(before: State, after: State, id: Str, second: Entry) -> Bool {
  is_alone = after.entries.all_changes(before.entries, (other_id, _, _) => other_id == id)
  not is_alone and after.entries.all_changes(before.entries, (other_id, old_entry, new_entry) => {
    if other_id == id { return true }
    whole = old_entry else return false
    first = new_entry else return false
    whole.is_claim()
      and whole.holds_miles()
      and (whole.car_id, whole.driver_id()) == (second.car_id, second.driver_id())
      and (first.span.start, second.span.end) == (whole.span.start, whole.span.end)
      and first.span.end == second.span.start
  })
}

// Otherwise a correction could turn a claim into a plain trip, which may take anyone's miles.
pub fn claims_stay_claims(before: State, after: State) -> Bool {
  after.entries.all_changes(before.entries, (_, old_entry, new_entry) => {
    was = old_entry else return true
    now = new_entry else return true
    was.is_claim() == now.is_claim()
  })
}

// What's left for someone who isn't a clerk. A write-off counts as accepted.
pub fn decides_nothing(before: State, after: State) -> Bool {
  after.entries.all_changes(before.entries, (_, old_entry, new_entry) => {
    old_entry?.status != :accepted and (new_entry is none or new_entry?.status == :waiting)
  }) and after.return_reasons.all_changes(before.return_reasons, (_, _, reason) => reason is none)
}

// Otherwise a clerk could put a returned trip back on the sheet, and charge its driver for it.
pub fn trips_move_in_turn(before: State, after: State, user_id: Str) -> Bool {
  after.entries.all_changes(before.entries, (_, old_entry, new_entry) => {
    was = old_entry else return true
    now = new_entry else return true
    match (was.status, now.status) {
      (:returned, :waiting) => now.kind is :trip(trip) and trip.driver_id == user_id
      (:returned, :accepted) | (:accepted, :waiting) => false
      else => true
    }
  })
}

// Someone who already has more than the limit keeps them.
pub fn waiting_trips_are_limited(before: State, after: State) -> Bool {
  after.entries.all_changes(before.entries, (_, old_entry, new_entry) => {
    if old_entry?.status == :waiting { return true }
    some(Entry { kind: :trip(trip), status: :waiting, .. }) = new_entry else return true
    before.count_waiting(trip.driver_id) < 500 and after.count_waiting(trip.driver_id) <= 500
  })
}

pub fn decisions_are_signed(before: State, after: State, user_id: Str) -> Bool {
  after.entries.all_changes(before.entries, (_, _, new_entry) => {
    entry = new_entry else return true
    entry.status is :waiting or entry.clerk_id == user_id
  }) and all_new_closings(before, after, (_, _, closing) => closing.clerk_id == user_id)
}

pub fn accepted_trips_stay(before: State, after: State) -> Bool {
  after.entries.all_changes(before.entries, (_, old_entry, new_entry) => {
    was = old_entry else return true
    was.status is not :accepted
      or was.kind is :write_off(_)
      or (new_entry is some(now) and was.has_same_facts(now))
  })
    and after.notes.all_changes(
      before.notes,
      (key, _, _) => before.entries.get(key.1)?.status != :accepted,
    )
}

pub fn miles_are_accepted_once(before: State, after: State) -> Bool {
  after.entries.all_changes(before.entries, (id, _, new_entry) => {
    entry = new_entry else return true
    entry.status is not :accepted or after.rival(id, entry.car_id, entry.span, :accepted) is none
  })
}

// It starts where the month before it ended.
pub fn only_settled_months_close(before: State, after: State) -> Bool {
  all_new_closings(before, after, (id, car, closing) => {
    closing.first == car.open_reading() and after.is_settled(id, closing.first, closing.last)
  })
}

// The month is in the car's log, and is the first there that's open.
pub fn months_close_in_order(before: State, after: State) -> Bool {
  all_new_closings(before, after, (id, was, closing) => {
    car = after.cars.get(id) else return false
    car.first_month <= closing.month <= (car.last_month else closing.month)
      and calendar.months_between(car.first_month, closing.month).all(month => {
        was.closings.any(earlier => earlier.month == month) == (month != closing.month)
      })
  })
}

pub fn only_past_months_close(before: State, after: State, now: Moment) -> Bool {
  all_new_closings(before, after, (_, _, closing) => closing.month < time.date(now).year_month())
}

pub fn months_close_at_their_ends(before: State, after: State) -> Bool {
  all_new_closings(before, after, (id, _, closing) => {
    end_reading = after.end_readings.get((id, closing.month.last_day())) else 0
    is_the_end(closing.last, closing.month, end_reading, after.chain(id, closing.first))
  })
}

// A last reading reaches the month-end reading, and the end of all that's dated by then. It only
// goes further to finish a trip that has begun.
pub fn is_the_end(last: Int, month: YearMonth, end_reading: Int, open: [(Text, Entry)]) -> Bool {
  end_reading <= last and open.all(((_, entry)) => {
    if entry.date.year_month() <= month { return entry.span.end <= last }
    entry.span.start >= last
      or entry.span.start < end_reading
      or open.any(((_, own)) => own.date.year_month() <= month and entry.span.start < own.span.end)
  })
}

// A digit too many would otherwise be charged for, and would lock the miles that are still to come.
pub fn long_entries_close_with_a_reading(before: State, after: State) -> Bool {
  all_new_closings(before, after, (id, _, closing) => {
    end_reading = after.end_readings.get((id, closing.month.last_day()))
    after.chain(id, closing.first, closing.last).all(((_, entry)) => {
      entry.span.miles() <= 1000 or (end_reading is some(reading) and entry.span.end <= reading)
    })
  })
}

// Tests each month that a change closes, given its car's id and the car as it was. A change may
// close one month of a car at most.
fn all_new_closings(
  before: State,
  after: State,
  is_allowed: fn(Str, Car, Closing) -> Bool,
) -> Bool {
  after.cars.all_changes(before.cars, (id, old_car, new_car) => {
    car = new_car else return true
    closing = car.closings.last() else return true
    was = old_car else return false
    car.closings.size <= was.closings.size
      or (car.closings.size == was.closings.size + 1 and is_allowed(id, was, closing))
  })
}

pub fn closings_stay(before: State, after: State) -> Bool {
  after.cars.all_changes(before.cars, (_, old_car, new_car) => {
    was = old_car else return true
    car = new_car else return was.closings.is_empty()
    car.closings.size >= was.closings.size and car.closings[..was.closings.size] == was.closings
  })
}

// The start and end of a log decide which months are on its sheets, and in the report.
pub fn closed_months_stay_in_the_log(before: State, after: State) -> Bool {
  after.cars.all_changes(before.cars, (_, old_car, new_car) => {
    was = old_car else return true
    latest = was.closings.last() else return true
    new_car is some(car)
      and (car.first_month, car.first_reading) == (was.first_month, was.first_reading)
      and (car.last_month == was.last_month or latest.month <= (car.last_month else latest.month))
  })
}

pub fn closed_end_readings_stay(before: State, after: State) -> Bool {
  after.end_readings.all_changes(
    before.end_readings,
    ((car_id, day), _, _) => not is_closed_day(before, car_id, day),
  )
}

// A clerk's decision doesn't count as giving a trip its date.
pub fn nothing_is_dated_in_a_closed_month(before: State, after: State) -> Bool {
  after.entries.all_changes(before.entries, (_, old_entry, new_entry) => {
    entry = new_entry else return true
    if old_entry is some(was) and was.holds_miles() and was.has_same_facts(entry) { return true }
    not is_closed_day(before, entry.car_id, entry.date)
  })
}

fn is_closed_day(db: State, car_id: Str, day: Date) -> Bool {
  db.cars.get(car_id) is some(car)
    and car.closings.any(closing => closing.month == day.year_month())
}

pub fn closed_miles_stay(before: State, after: State) -> Bool {
  after.entries.all_changes(before.entries, (_, old_entry, new_entry) => {
    not has_closed_miles(before, old_entry) and not has_closed_miles(before, new_entry)
  })
}

fn has_closed_miles(db: State, changed: Entry?) -> Bool {
  changed is some(entry)
    and entry.holds_miles()
    and entry.span.start < db.open_reading(entry.car_id)
}

// Only the months of a car's log have sheets.
pub fn nothing_is_dated_outside_a_log(before: State, after: State) -> Bool {
  after.entries.all_changes(before.entries, (_, old_entry, new_entry) => {
    entry = new_entry else return true
    if old_entry is some(was) and was.holds_miles() and was.has_same_facts(entry) { return true }
    after.cars.get(entry.car_id) is some(car) and has_day(car, entry.date)
  })
    and after.end_readings.all_changes(before.end_readings, ((car_id, day), _, reading) => {
      reading is none or (after.cars.get(car_id) is some(car) and has_day(car, day))
    })
}

// Moving the start or the end of a log leaves out no trip, write-off or month-end reading.
pub fn logs_keep_their_miles(before: State, after: State) -> Bool {
  after.cars.all_changes(before.cars, (id, old_car, new_car) => {
    was = old_car else return true
    car = new_car else return true
    after.chain(id, 0).all(((_, entry)) => stays_in_log(was, car, entry.date, entry.span.start))
      and after.end_readings.all()
        .under(id)
        .to_list()
        .all(((key, reading)) => { stays_in_log(was, car, key.1, reading) })
  })
}

fn stays_in_log(was: Car, car: Car, day: Date, reading: Int) -> Bool {
  (has_day(car, day) and car.first_reading <= reading)
    or not (has_day(was, day) and was.first_reading <= reading)
}

fn has_day(car: Car, day: Date) -> Bool {
  car.first_month <= day.year_month() <= (car.last_month else day.year_month())
}

// No later sheet could show the miles after the last trip. A log that already ends that way may
// stay as it is.
pub fn logs_end_with_a_reading(before: State, after: State) -> Bool {
  after.cars.all_changes(before.cars, (id, _, _) => {
    month = unread_last_month(after, id) else return true
    unread_last_month(before, id) == month
  })
}

// Returns a car's last month, if that has closed with no month-end reading.
fn unread_last_month(db: State, car_id: Str) -> YearMonth? {
  month = try db.cars.get(car_id)?.last_month
  day = month.last_day()
  if is_closed_day(db, car_id, day) and not db.end_readings.has((car_id, day)) {
    month
  } else {
    none
  }
}
