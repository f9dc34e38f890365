// The rules that every change has to pass, whichever mutation made it. `State.rules` names them.
import ./entry { Entry }
import ./state { State }

// Anyone else can only give a trip a new status.
pub fn only_own_trips(before: State, after: State, user_id: Str) -> Bool {
  after.entries.all_changes(before.entries, (_, old_entry, new_entry) => {
    if old_entry is some(was) and new_entry is some(now) and was.has_same_facts(now) { return true }

    not (old_entry?.kind is some(:trip(old_trip)) and old_trip.driver_id != user_id)
      and not (new_entry?.kind is some(:trip(new_trip)) and new_trip.driver_id != user_id)
  })
}

pub fn only_own_notes(before: State, after: State, user_id: Str) -> Bool {
  after.notes.all_changes(before.notes, (key, _, note) => {
    key.0 == user_id and (note is none or note?.owner == user_id)
  })
}

// A claim may keep the miles that it had, even if someone has logged a trip over them since.
pub fn gaps_are_filled_once(before: State, after: State) -> Bool {
  after.entries.all_changes(before.entries, (id, old_entry, new_entry) => {
    entry = new_entry else return true
    not entry.takes_from_gap(old_entry) or after.rival(id, entry, :all) is none
  })
}

// Otherwise a correction could turn a claim into a plain trip, which may take anyone's miles.
pub fn claims_stay_claims(before: State, after: State) -> Bool {
  after.entries.all_changes(before.entries, (_, old_entry, new_entry) => {
    was = old_entry else return true
    now = new_entry else return true
    was.is_claim() == now.is_claim()
  })
}

// What's left for someone who isn't a clerk. A write-off counts as accepted.
pub fn decides_nothing(before: State, after: State) -> Bool {
  after.entries.all_changes(before.entries, (_, old_entry, new_entry) => {
    old_entry?.status != :accepted and (new_entry is none or new_entry?.status == :waiting)
  }) and after.return_reasons.all_changes(before.return_reasons, (_, _, reason) => reason is none)
}

pub fn accepted_trips_stay(before: State, after: State) -> Bool {
  after.entries.all_changes(before.entries, (_, old_entry, new_entry) => {
    was = old_entry else return true
    was.status is not :accepted
      or was.kind is :write_off(_)
      or (new_entry is some(now) and was.has_same_facts(now))
  })
    and after.notes.all_changes(
      before.notes,
      (key, _, _) => before.entries.get(key.1)?.status != :accepted,
    )
}

pub fn miles_are_accepted_once(before: State, after: State) -> Bool {
  after.entries.all_changes(before.entries, (id, _, new_entry) => {
    entry = new_entry else return true
    entry.status is not :accepted or after.rival(id, entry, :accepted) is none
  })
}

// A change closes one month of a car at most, which starts where the one before it ended.
pub fn only_settled_months_close(before: State, after: State) -> Bool {
  after.cars.all_changes(before.cars, (id, old_car, new_car) => {
    car = new_car else return true
    closing = car.closings.last() else return true
    was = old_car else return false
    car.closings.size <= was.closings.size
      or (car.closings.size == was.closings.size + 1
        and closing.first == was.open_reading()
        and after.is_settled(id, closing.first, closing.last))
  })
}

pub fn closings_stay(before: State, after: State) -> Bool {
  after.cars.all_changes(before.cars, (_, old_car, new_car) => {
    was = old_car else return true
    car = new_car else return was.closings.is_empty()
    car.closings.size >= was.closings.size and car.closings[..was.closings.size] == was.closings
  })
}

pub fn closed_miles_stay(before: State, after: State) -> Bool {
  after.entries.all_changes(before.entries, (_, old_entry, new_entry) => {
    not has_closed_miles(before, old_entry) and not has_closed_miles(before, new_entry)
  })
}

fn has_closed_miles(db: State, changed: Entry?) -> Bool {
  changed is some(entry)
    and entry.holds_miles()
    and entry.span.start < db.open_reading(entry.car_id)
}
