// What it means for a trip to be saved as it was entered, and for its miles to be free. Only proofs
// use this, and its spec functions repeat the mutations' checks on purpose.
part of trips

// Whether a trip is saved as it was entered, and waits for the clerk. This leaves out its note.
spec fn is_saved(
  db: State,
  id: Str,
  driver_id: Str,
  car_id: Str,
  details: TripDetails,
  is_claim: Bool,
) -> Bool {
  db.entries.row(id) is some(entry)
    and entry.kind is :trip(trip)
    and entry.car_id == car_id
    and trip.driver_id == driver_id
    and (entry.span.start, entry.span.end) == (details.start, details.end)
    and (entry.date, trip.usage) == (details.date, details.usage)
    and trip.is_claim == is_claim
    and entry.status is :waiting
}

spec fn are_free(db: State, car_id: Str, details: TripDetails) -> Bool {
  db.open_reading(car_id) <= details.start and every id: Text {
    if db.entries.row(id) is some(other)
        and other.is_on_chain(car_id, db.open_reading(car_id), details.end) {
      other.span.end <= details.start
    }
  }
}

spec fn gains_a_taken_mile(db: State, was: Entry, wanted: TripDetails) -> Bool {
  any id: Text {
    db.entries.row(id) is some(other)
      and other.is_on_chain(was.car_id, db.open_reading(was.car_id), wanted.end)
      and any mile in wanted.start..wanted.end {
        other.span.has(mile) and (was.status is :returned or not was.span.has(mile))
      }
  }
}

// The brief's race, which is proved and never called. The store makes one change at a time, so of
// two claims that are sent at once, one comes first.
pub fn only_one_gets_a_mile(
  edit db: State,
  car_id: Text,
  ann: User,
  edit anns_tx: Tx,
  anns: TripDetails,
  bo: User,
  edit bos_tx: Tx,
  bos: TripDetails,
) -> Bool fails nothing {
  claim result

  _ = claim_gap(ann, edit db, edit anns_tx, car_id, anns) catch _ { return true }
  _ = claim_gap(bo, edit db, edit bos_tx, car_id, bos) catch _ { return true }
  anns.end <= bos.start or bos.end <= anns.start
}
