// The rules that every change has to pass, whichever mutation made it. `State.rules` names them.
import ./state { State }

// Anyone else can only give a trip a new status.
pub fn only_own_trips(before: State, after: State, user_id: Str) -> Bool {
  after.entries.all_changes(before.entries, (_, old_entry, new_entry) => {
    if old_entry is some(was)
        and new_entry is some(now)
        and (was.car_id, was.date, was.span, was.kind)
          == (now.car_id, now.date, now.span, now.kind) {
      return true
    }

    not (old_entry?.kind is some(:trip(old_trip)) and old_trip.driver_id != user_id)
      and not (new_entry?.kind is some(:trip(new_trip)) and new_trip.driver_id != user_id)
  })
}

pub fn only_own_notes(before: State, after: State, user_id: Str) -> Bool {
  after.notes.all_changes(before.notes, (key, _, note) => {
    key.0 == user_id and (note is none or note?.owner == user_id)
  })
}

// A claim may keep the miles that it had, even if someone has logged a trip over them since.
pub fn gaps_are_filled_once(before: State, after: State) -> Bool {
  after.entries.all_changes(before.entries, (id, old_entry, new_entry) => {
    entry = new_entry else return true
    not entry.takes_from_gap(old_entry) or after.rival(id, entry, :all) is none
  })
}
