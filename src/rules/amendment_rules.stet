// The rules about amendments.
import server/saved_state { Tx }
import ../amendment { Amendment, Holding }
import ../state { State }

pub fn check(before: State, after: State, edit tx: Tx, is_clerk: Bool) {
  kept_own_amendments = tx.keeps_rule(
    "nobody makes or withdraws an amendment for someone else",
    only_own_amendments(before, after, tx.user_id),
  )
  proved require kept_own_amendments

  kept_outcomes = tx.keeps_rule(
    "a clerk decides an amendment once, as it was made, and in their own name",
    amendments_are_decided_once(before, after, tx.user_id, is_clerk),
  )
  proved require kept_outcomes

  kept_decline_reasons = tx.keeps_rule(
    "only its driver is told why an amendment was declined",
    reasons_go_to_their_drivers(before, after),
  )
  proved require kept_decline_reasons

  kept_write_offs = tx.keeps_rule(
    "a takeover is of one write-off's miles, in a closed month",
    takeovers_fit(before, after),
  )
  proved require kept_write_offs

  kept_taken_once = tx.keeps_rule(
    "no written-off mile is taken over twice",
    miles_are_taken_over_once(before, after),
  )
  proved require kept_taken_once

  kept_switches = tx.keeps_rule(
    "a switch is of its driver's own closed miles, and only one waits for them",
    switches_fit(before, after),
  )
  proved require kept_switches

  tx.guard_rule(
    "an approved switch leaves its miles with the use that was asked for",
    switches_take_effect(before, after),
  )
}

fn only_own_amendments(before: State, after: State, user_id: Str) -> Bool {
  after.amendments.all_changes(before.amendments, (_, old_amendment, new_amendment) => {
    match (old_amendment, new_amendment) {
      (none, some(amendment)) | (some(amendment), none) =>
        amendment.driver_id == user_id and amendment.outcome is :waiting
      else => true
    }
  })
    and after.amendment_reasons.all_changes(before.amendment_reasons, (key, _, reason) => {
      key.0 == user_id and (reason is none or reason?.owner == user_id)
    })
}

// A decision is the only way in which a saved amendment changes.
fn amendments_are_decided_once(before: State, after: State, user_id: Str, is_clerk: Bool) -> Bool {
  after.amendments.all_changes(before.amendments, (_, old_amendment, new_amendment) => {
    was = old_amendment else return true
    now = new_amendment else return true
    is_clerk
      and was.outcome is :waiting
      and now.outcome is not :waiting
      and now == Amendment { ..was, outcome: now.outcome, clerk_id: user_id }
  })
}

// It's saved as the amendment is declined, and never changes.
fn reasons_go_to_their_drivers(before: State, after: State) -> Bool {
  after.decline_reasons.all_changes(before.decline_reasons, ((driver_id, id), _, reason) => {
    reason?.owner == driver_id
      and before.amendments.get(id)?.outcome == :waiting
      and after.amendments.get(id) is some(amendment)
      and amendment.outcome is :declined
      and amendment.driver_id == driver_id
  })
}

fn takeovers_fit(before: State, after: State) -> Bool {
  all_new_amendments(before, after, amendment => {
    if amendment.kind is :switch { return true }
    entry = before.entries.get(amendment.subject_id) else return false
    entry.kind is :write_off(_)
      and entry.car_id == amendment.car_id
      and entry.span.start < before.open_reading(entry.car_id)
      and entry.span.start <= amendment.span.start
      and amendment.span.end <= entry.span.end
  })
}

// Approving a takeover gives it no mile that it didn't have while it waited.
fn miles_are_taken_over_once(before: State, after: State) -> Bool {
  after.amendments.all_changes(before.amendments, (id, old_amendment, new_amendment) => {
    amendment = new_amendment else return true
    if old_amendment is some(was)
        and was.outcome is not :declined
        and (was.kind, was.car_id, was.span) == (amendment.kind, amendment.car_id, amendment.span) {
      return true
    }

    amendment.kind is :switch
      or amendment.outcome is :declined
      or after.rival_takeover(id, amendment.car_id, amendment.span) is none
  })
}

fn switches_fit(before: State, after: State) -> Bool {
  all_new_amendments(before, after, amendment => {
    Amendment { kind: :switch, subject_id, driver_id, car_id, span, usage, .. } =
      amendment else return true
    before.holding(subject_id) == Holding { driver_id, car_id, span, usage: usage.other() }
      and after.count_waiting_switches(subject_id) <= 1
  })
}

fn switches_take_effect(before: State, after: State) -> Bool {
  after.amendments.all_changes(before.amendments, (_, _, new_amendment) => {
    some(Amendment { kind: :switch, outcome: :approved, subject_id, usage, .. }) =
      new_amendment else return true
    after.holding(subject_id)?.usage == usage
  })
}

fn all_new_amendments(before: State, after: State, is_allowed: fn(Amendment) -> Bool) -> Bool {
  after.amendments.all_changes(before.amendments, (_, old_amendment, new_amendment) => {
    amendment = new_amendment else return true
    old_amendment is not none or is_allowed(amendment)
  })
}
