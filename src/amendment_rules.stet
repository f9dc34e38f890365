// The rules about amendments that every change has to pass. `State.rules` names them.
import ./amendment { Amendment, Holding }
import ./state { State }

pub fn only_own_requests(before: State, after: State, user_id: Str) -> Bool {
  after.amendments.all_changes(before.amendments, (_, old_request, new_request) => {
    match (old_request, new_request) {
      (none, some(request)) | (some(request), none) =>
        request.driver_id == user_id and request.outcome is :waiting
      else => true
    }
  })
    and after.request_reasons.all_changes(before.request_reasons, (key, _, reason) => {
      key.0 == user_id and (reason is none or reason?.owner == user_id)
    })
}

// A decision is the only way in which a saved request changes.
pub fn requests_are_decided_once(
  before: State,
  after: State,
  user_id: Str,
  is_clerk: Bool,
) -> Bool {
  after.amendments.all_changes(before.amendments, (_, old_request, new_request) => {
    was = old_request else return true
    now = new_request else return true
    is_clerk
      and was.outcome is :waiting
      and now.outcome is not :waiting
      and now == Amendment { ..was, outcome: now.outcome, clerk_id: user_id }
  })
}

// It's saved as the request is declined, and never changes.
pub fn reasons_go_to_their_drivers(before: State, after: State) -> Bool {
  after.decline_reasons.all_changes(before.decline_reasons, ((driver_id, id), _, reason) => {
    reason?.owner == driver_id
      and before.amendments.get(id)?.outcome == :waiting
      and after.amendments.get(id) is some(request)
      and request.outcome is :declined
      and request.driver_id == driver_id
  })
}

pub fn waiting_requests_are_limited(before: State, after: State) -> Bool {
  all_new_requests(before, after, request => {
    before.count_waiting(request.driver_id) < 500 and after.count_waiting(request.driver_id) <= 500
  })
}

pub fn takeovers_fit(before: State, after: State) -> Bool {
  all_new_requests(before, after, request => {
    if request.kind is :switch { return true }
    entry = before.entries.get(request.subject_id) else return false
    entry.kind is :write_off(_)
      and entry.car_id == request.car_id
      and entry.span.start < before.open_reading(entry.car_id)
      and entry.span.start <= request.span.start
      and request.span.end <= entry.span.end
  })
}

// Approving a takeover gives it no mile that it didn't have while it waited.
pub fn miles_are_taken_over_once(before: State, after: State) -> Bool {
  after.amendments.all_changes(before.amendments, (id, old_request, new_request) => {
    request = new_request else return true
    if old_request is some(was)
        and was.outcome is not :declined
        and (was.kind, was.car_id, was.span) == (request.kind, request.car_id, request.span) {
      return true
    }

    request.kind is :switch
      or request.outcome is :declined
      or after.rival_takeover(id, request.car_id, request.span) is none
  })
}

pub fn switches_fit(before: State, after: State) -> Bool {
  all_new_requests(before, after, request => {
    Amendment { kind: :switch, subject_id, driver_id, car_id, span, usage, .. } =
      request else return true
    before.holding(subject_id) == Holding { driver_id, car_id, span, usage: usage.other() }
      and after.count_waiting_switches(subject_id) <= 1
  })
}

pub fn switches_take_effect(before: State, after: State) -> Bool {
  after.amendments.all_changes(before.amendments, (_, _, new_request) => {
    some(Amendment { kind: :switch, outcome: :approved, subject_id, usage, .. }) =
      new_request else return true
    after.holding(subject_id)?.usage == usage
  })
}

fn all_new_requests(before: State, after: State, is_allowed: fn(Amendment) -> Bool) -> Bool {
  after.amendments.all_changes(before.amendments, (_, old_request, new_request) => {
    request = new_request else return true
    old_request is not none or is_allowed(request)
  })
}
