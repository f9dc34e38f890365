// Refuses an entry whose miles are taken, and says who has them.
import calls
import ../share/words { span_text }
import ./entry { Entry }
import ./state { State }

// `earlier` is the entry as it was, if it's being corrected.
pub fn check_takes_free_miles(db: State, id: Str, entry: Entry, earlier: Entry? = none) {
  for span in entry.taken_from_gaps(earlier) {
    rival = db.rival(id, entry.car_id, span, :all) else continue
    fail calls.invalid("Some of those miles already belong to {describe(db, rival)}.")
  }
}

pub fn check_is_not_accepted_twice(db: State, id: Str, entry: Entry) {
  rival = db.rival(id, entry.car_id, entry.span, :accepted) else return
  fail calls.invalid(
    "A mile can't be counted twice, and {describe(db, rival)} has some of the same ones."
  )
}

fn describe(db: State, entry: Entry) -> Text {
  what: Text = if entry.driver_id() is some(id) {
    "{db.name_of(id)}'s trip"
  } else {
    "the write-off"
  }

  "{what} from {span_text(entry.span)}"
}
