// The rules about trips, claims and write-offs, and the decisions that clerks make on them.
import server/saved_state { Tx }
import ../entry { Entry }
import ../state { State }

pub fn check(before: State, after: State, edit tx: Tx, is_clerk: Bool) {
  kept_own_trips = tx.keeps_rule(
    "nobody changes another driver's trip",
    only_own_trips(before, after, tx.user_id) and only_own_notes(before, after, tx.user_id),
  )
  proved require kept_own_trips

  kept_reasons = tx.keeps_rule(
    "only its driver is told why a trip was returned",
    reasons_go_to_their_drivers(before, after),
  )
  proved require kept_reasons

  kept_free_miles = tx.keeps_rule(
    "a claim or a write-off takes only miles that nobody has",
    gaps_are_filled_once(before, after),
  )
  proved require kept_free_miles

  kept_claims = tx.keeps_rule("a claim stays a claim", claims_stay_claims(before, after))
  proved require kept_claims

  kept_decisions = tx.keeps_rule(
    "only a clerk accepts, returns or writes off",
    is_clerk or decides_nothing(before, after),
  )
  proved require kept_decisions

  kept_turns = tx.keeps_rule(
    "a trip only waits again when it's returned and its driver sends it",
    trips_move_in_turn(before, after, tx.user_id),
  )
  proved require kept_turns

  kept_signatures = tx.keeps_rule(
    "a decision is saved in the name of whoever made it",
    decisions_are_signed(before, after, tx.user_id),
  )
  proved require kept_signatures

  kept_accepted =
    tx.keeps_rule("an accepted trip doesn't change", accepted_trips_stay(before, after))
  proved require kept_accepted

  kept_once = tx.keeps_rule("no mile is accepted twice", miles_are_accepted_once(before, after))
  proved require kept_once
}

// Anyone else can only give a trip a new status.
fn only_own_trips(before: State, after: State, user_id: Str) -> Bool {
  after.entries.all_changes(before.entries, (_, old_entry, new_entry) => {
    if old_entry is some(was) and new_entry is some(now) and was.has_same_facts(now) { return true }

    not (old_entry?.kind is some(:trip(old_trip)) and old_trip.driver_id != user_id)
      and not (new_entry?.kind is some(:trip(new_trip)) and new_trip.driver_id != user_id)
  })
}

fn only_own_notes(before: State, after: State, user_id: Str) -> Bool {
  after.notes.all_changes(before.notes, (key, _, note) => {
    key.0 == user_id and (note is none or note?.owner == user_id)
  })
}

// Its owner can read it, so that has to be the trip's driver.
fn reasons_go_to_their_drivers(before: State, after: State) -> Bool {
  after.return_reasons.all_changes(before.return_reasons, ((driver_id, trip_id), _, new_reason) => {
    reason = new_reason else return true
    reason.owner == driver_id
      and after.entries.get(trip_id)?.kind is some(:trip(trip))
      and trip.driver_id == driver_id
  })
}

// A claim may keep the miles that it had, even if someone has logged a trip over them since, and
// even if it's split.
pub fn gaps_are_filled_once(before: State, after: State) -> Bool {
  after.entries.all_changes(before.entries, (id, old_entry, new_entry) => {
    entry = new_entry else return true
    entry.taken_from_gaps(old_entry).all(span => after.rival(id, entry.car_id, span, :all) is none)
      or (old_entry is none and is_split_from_a_claim(before, after, id, entry))
  })
}

// Whether a new entry has just the miles that its driver's claim has given up from its end. Nothing
// else may change, so those miles can't be handed on twice.
fn is_split_from_a_claim(before: State, after: State, id: Str, second: Entry) -> Bool {
  is_alone = after.entries.all_changes(before.entries, (other_id, _, _) => other_id == id)
  not is_alone and after.entries.all_changes(before.entries, (other_id, old_entry, new_entry) => {
    if other_id == id { return true }
    whole = old_entry else return false
    first = new_entry else return false
    whole.is_claim()
      and whole.holds_miles()
      and (whole.car_id, whole.driver_id()) == (second.car_id, second.driver_id())
      and (first.span.start, second.span.end) == (whole.span.start, whole.span.end)
      and first.span.end == second.span.start
  })
}

// Otherwise a correction could turn a claim into a plain trip, which may take anyone's miles.
fn claims_stay_claims(before: State, after: State) -> Bool {
  after.entries.all_changes(before.entries, (_, old_entry, new_entry) => {
    was = old_entry else return true
    now = new_entry else return true
    was.is_claim() == now.is_claim()
  })
}

// What's left for someone who isn't a clerk. A write-off counts as accepted.
fn decides_nothing(before: State, after: State) -> Bool {
  after.entries.all_changes(before.entries, (_, old_entry, new_entry) => {
    old_entry?.status != :accepted and (new_entry is none or new_entry?.status == :waiting)
  }) and after.return_reasons.all_changes(before.return_reasons, (_, _, reason) => reason is none)
}

// Otherwise a clerk could put a returned trip back on the sheet, and charge its driver for it.
fn trips_move_in_turn(before: State, after: State, user_id: Str) -> Bool {
  after.entries.all_changes(before.entries, (_, old_entry, new_entry) => {
    was = old_entry else return true
    now = new_entry else return true
    match (was.status, now.status) {
      (:returned, :waiting) => now.kind is :trip(trip) and trip.driver_id == user_id
      (:returned, :accepted) | (:accepted, :waiting) => false
      else => true
    }
  })
}

fn decisions_are_signed(before: State, after: State, user_id: Str) -> Bool {
  after.entries.all_changes(before.entries, (_, _, new_entry) => {
    entry = new_entry else return true
    entry.status is :waiting or entry.clerk_id == user_id
  })
}

fn accepted_trips_stay(before: State, after: State) -> Bool {
  after.entries.all_changes(before.entries, (_, old_entry, new_entry) => {
    was = old_entry else return true
    was.status is not :accepted
      or was.kind is :write_off(_)
      or (new_entry is some(now) and was.has_same_facts(now))
  })
    and after.notes.all_changes(
      before.notes,
      (key, _, _) => before.entries.get(key.1)?.status != :accepted,
    )
}

fn miles_are_accepted_once(before: State, after: State) -> Bool {
  after.entries.all_changes(before.entries, (id, _, new_entry) => {
    entry = new_entry else return true
    entry.status is not :accepted or after.rival(id, entry.car_id, entry.span, :accepted) is none
  })
}
