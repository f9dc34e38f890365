// The rule about how many trips and amendments one person may have waiting. `State.rules`
// names it.
import ../entry { Entry }
import ../state { State }

// Someone who already has more than the limit keeps them.
pub fn waiting_trips_are_limited(before: State, after: State) -> Bool {
  after.entries.all_changes(before.entries, (_, old_entry, new_entry) => {
    if old_entry?.status == :waiting { return true }
    some(Entry { kind: :trip(trip), status: :waiting, .. }) = new_entry else return true
    before.count_waiting(trip.driver_id) < 500 and after.count_waiting(trip.driver_id) <= 500
  })
}

pub fn waiting_amendments_are_limited(before: State, after: State) -> Bool {
  after.amendments.all_changes(before.amendments, (_, old_amendment, new_amendment) => {
    if old_amendment is not none { return true }
    amendment = new_amendment else return true
    before.count_waiting(amendment.driver_id) < 500
      and after.count_waiting(amendment.driver_id) <= 500
  })
}
