// The rules about amendments.
import server/saved_state { Tx }
import ../amendment { Amendment, Holding }
import ../state { State }

pub fn check(before: State, after: State, edit tx: Tx, is_clerk: Bool) {
  kept_own_requests = tx.keeps_rule(
    "nobody makes or withdraws a request for someone else",
    only_own_requests(before, after, tx.user_id),
  )
  proved require kept_own_requests

  kept_outcomes = tx.keeps_rule(
    "a clerk decides a request once, as it was made, and in their own name",
    requests_are_decided_once(before, after, tx.user_id, is_clerk),
  )
  proved require kept_outcomes

  kept_decline_reasons = tx.keeps_rule(
    "only its driver is told why a request was declined",
    reasons_go_to_their_drivers(before, after),
  )
  proved require kept_decline_reasons

  kept_write_offs = tx.keeps_rule(
    "a takeover is of one write-off's miles, in a closed month",
    takeovers_fit(before, after),
  )
  proved require kept_write_offs

  kept_taken_once = tx.keeps_rule(
    "no written-off mile is taken over twice",
    miles_are_taken_over_once(before, after),
  )
  proved require kept_taken_once

  kept_switches = tx.keeps_rule(
    "a switch is of its driver's own closed miles, and only one waits for them",
    switches_fit(before, after),
  )
  proved require kept_switches

  tx.guard_rule(
    "an approved switch leaves its miles with the use that was asked for",
    switches_take_effect(before, after),
  )
}

fn only_own_requests(before: State, after: State, user_id: Str) -> Bool {
  after.amendments.all_changes(before.amendments, (_, old_request, new_request) => {
    match (old_request, new_request) {
      (none, some(request)) | (some(request), none) =>
        request.driver_id == user_id and request.outcome is :waiting
      else => true
    }
  })
    and after.request_reasons.all_changes(before.request_reasons, (key, _, reason) => {
      key.0 == user_id and (reason is none or reason?.owner == user_id)
    })
}

// A decision is the only way in which a saved request changes.
fn requests_are_decided_once(before: State, after: State, user_id: Str, is_clerk: Bool) -> Bool {
  after.amendments.all_changes(before.amendments, (_, old_request, new_request) => {
    was = old_request else return true
    now = new_request else return true
    is_clerk
      and was.outcome is :waiting
      and now.outcome is not :waiting
      and now == Amendment { ..was, outcome: now.outcome, clerk_id: user_id }
  })
}

// It's saved as the request is declined, and never changes.
fn reasons_go_to_their_drivers(before: State, after: State) -> Bool {
  after.decline_reasons.all_changes(before.decline_reasons, ((driver_id, id), _, reason) => {
    reason?.owner == driver_id
      and before.amendments.get(id)?.outcome == :waiting
      and after.amendments.get(id) is some(request)
      and request.outcome is :declined
      and request.driver_id == driver_id
  })
}

fn takeovers_fit(before: State, after: State) -> Bool {
  all_new_requests(before, after, request => {
    if request.kind is :switch { return true }
    entry = before.entries.get(request.subject_id) else return false
    entry.kind is :write_off(_)
      and entry.car_id == request.car_id
      and entry.span.start < before.open_reading(entry.car_id)
      and entry.span.start <= request.span.start
      and request.span.end <= entry.span.end
  })
}

// Approving a takeover gives it no mile that it didn't have while it waited.
fn miles_are_taken_over_once(before: State, after: State) -> Bool {
  after.amendments.all_changes(before.amendments, (id, old_request, new_request) => {
    request = new_request else return true
    if old_request is some(was)
        and was.outcome is not :declined
        and (was.kind, was.car_id, was.span) == (request.kind, request.car_id, request.span) {
      return true
    }

    request.kind is :switch
      or request.outcome is :declined
      or after.rival_takeover(id, request.car_id, request.span) is none
  })
}

fn switches_fit(before: State, after: State) -> Bool {
  all_new_requests(before, after, request => {
    Amendment { kind: :switch, subject_id, driver_id, car_id, span, usage, .. } =
      request else return true
    before.holding(subject_id) == Holding { driver_id, car_id, span, usage: usage.other() }
      and after.count_waiting_switches(subject_id) <= 1
  })
}

fn switches_take_effect(before: State, after: State) -> Bool {
  after.amendments.all_changes(before.amendments, (_, _, new_request) => {
    some(Amendment { kind: :switch, outcome: :approved, subject_id, usage, .. }) =
      new_request else return true
    after.holding(subject_id)?.usage == usage
  })
}

fn all_new_requests(before: State, after: State, is_allowed: fn(Amendment) -> Bool) -> Bool {
  after.amendments.all_changes(before.amendments, (_, old_request, new_request) => {
    request = new_request else return true
    old_request is not none or is_allowed(request)
  })
}
