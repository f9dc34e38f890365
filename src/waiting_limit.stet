// How many trips and amendments one person may have waiting for a clerk, over all cars together.
import calls
import ./state { State }

// Everyone's first screen has every waiting trip, and Review has every waiting amendment too, so
// one account could otherwise swamp them. The rule and the claims write the number out, so that
// they'd notice a slip here.
const max_waiting = 500

pub fn check_has_room(db: State, driver_id: Text) {
  if db.count_waiting(driver_id) >= max_waiting {
    what = if db.count_waiting_amendments(driver_id) > 0 { "trips and requests" } else { "trips" }
    fail calls.invalid(
      "You've reached the limit of {max_waiting} waiting {what}. Ask a clerk to go through them."
    )
  }
}
