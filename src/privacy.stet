// Proves that a trip's note, an amendment's reason, and the reasons for returning and declining
// them, make no difference to what another driver is told. Nothing calls this.
import calls { CallError }
import server/backend { User }
import server/private_rows { Private }
import ../share/amendment_line { AmendmentLine }
import ../share/trip { TripLine }
import ./access
import ./roles { Role }
import ./state { State }

// What someone is told when they ask to see a trip or an amendment.
type Answer = trip(TripLine) | amendment(AmendmentLine) | refused(CallError)

fn trip_answer(db: State, user: User, id: Str) -> Answer {
  :trip(access.viewer(user).trip_line(db, id) catch refusal { return :refused(refusal) })
}

pub fn keeps_notes_private(
  edit db: State,
  user: User,
  asked_id: Str,
  driver_id: Text,
  trip_id: Text,
  note: Text,
  reason: Text,
) -> ProofOnly<Bool> fails nothing {
  claim result

  // This doesn't ask access.stet who's a clerk, or a mistake there would change the rule too.
  if user.id == driver_id or user.role >= Role.clerk.rank() { return proof_only(true) }
  key = (driver_id, trip_id)
  db.notes.remove(key)
  db.return_reasons.remove(key)
  without_secrets = trip_answer(db, user, asked_id)
  db.notes.put(key, Private(driver_id, note))
  db.return_reasons.put(key, Private(driver_id, reason))
  with_secrets = trip_answer(db, user, asked_id)
  proof_only(identical(without_secrets, with_secrets))
}

fn amendment_answer(db: State, user: User, id: Str) -> Answer {
  :amendment(access.viewer(user).amendment_line(db, id) catch refusal { return :refused(refusal) })
}

pub fn keeps_reasons_private(
  edit db: State,
  user: User,
  asked_id: Str,
  driver_id: Text,
  amendment_id: Text,
  reason: Text,
  decline_reason: Text,
) -> ProofOnly<Bool> fails nothing {
  claim result

  if user.id == driver_id or user.role >= Role.clerk.rank() { return proof_only(true) }
  key = (driver_id, amendment_id)
  db.amendment_reasons.remove(key)
  db.decline_reasons.remove(key)
  without_secrets = amendment_answer(db, user, asked_id)
  db.amendment_reasons.put(key, Private(driver_id, reason))
  db.decline_reasons.put(key, Private(driver_id, decline_reason))
  with_secrets = amendment_answer(db, user, asked_id)
  proof_only(identical(without_secrets, with_secrets))
}
