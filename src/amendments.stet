// How drivers ask to put a closed month right.
import calls
import server/backend { Tx, User }
import server/private_rows { Private }
import ../share/amendment_line { AmendmentLine }
import ../share/miles { Reading }
import ../share/trip { Reason, Usage }
import ../share/words { span_text }
import ./access
import ./amendment { Amendment, Holding }
import ./readings
import ./state { State }
import ./waiting_limit

// Gives the newest first.
export query mine(user: User, db: State) -> List<AmendmentLine> {
  viewer = access.viewer(user)
  ids = db.amendments.all_with_key(it => it.driver, viewer.id).reversed().keys()
  ids.map(id => viewer.amendment_line(db, id))
}

pub data TakeoverDetails { start: Reading, end: Reading, usage: Usage, reason: Reason }

// Asks for all or part of a write-off. Returns the amendment's id.
export mutation take_over(
  _user: User,
  edit db: State,
  edit tx: Tx,
  write_off_id: Text,
  details: TakeoverDetails,
) -> Text {
  TakeoverDetails { start, end, usage, reason } = details
  write_off = db.entries.get(write_off_id) else fail calls.not_found("There's no such write-off.")
  if write_off.kind is :trip(_) or not db.is_closed(write_off) {
    fail calls.invalid("Only a write-off in a closed month can be taken over.")
  }

  span = readings.span_between(start, end)
  if start < write_off.span.start or end > write_off.span.end {
    fail calls.invalid("The write-off only runs from {span_text(write_off.span)}.")
  }

  car_id = write_off.car_id
  amendment = Amendment {
    kind: :takeover,
    subject_id: write_off_id,
    car_id,
    span,
    driver_id: tx.user_id,
    usage,
  }

  id = add(edit db, edit tx, amendment, reason)
  if db.rival_takeover(id, car_id, span) is some(rival) {
    fail calls.invalid(
      "{db.name_of(rival.driver_id)} has already asked for {span_text(rival.span)}."
    )
  }

  id
}

// Asks to give one of the caller's trips or approved takeovers its other use. That's named, so that
// a screen that's out of date can't switch it the wrong way. Returns the amendment's id.
export mutation switch(
  _user: User,
  edit db: State,
  edit tx: Tx,
  subject_id: Text,
  usage: Usage,
  reason: Reason,
) -> Text {
  held = access.holding_to_switch(db, tx, subject_id)
  if db.count_waiting_switches(subject_id) > 0 {
    fail calls.invalid("A switch of those miles is already waiting.")
  }

  if held.usage == usage {
    fail calls.invalid("Those miles already count as {usage.name}.")
  }

  Holding { driver_id, car_id, span, .. } = held
  amendment = Amendment { kind: :switch, subject_id, car_id, span, driver_id, usage }
  add(edit db, edit tx, amendment, reason)
}

// An amendment is never edited, so its id is enough to say what the driver saw.
export mutation withdraw(_user: User, edit db: State, edit tx: Tx, id: Text) {
  access.check_may_withdraw(tx, db.amendment(id))
  db.amendments.remove(id)
  db.amendment_reasons.remove((tx.user_id, id))
}

fn add(edit db: State, edit tx: Tx, amendment: Amendment, reason: Str) -> Text {
  waiting_limit.check_has_room(db, tx.user_id)
  id = tx.new_id()
  db.amendments.insert(id, amendment)
  db.amendment_reasons.put((tx.user_id, id), Private(tx.user_id, Text(reason)))
  id
}
