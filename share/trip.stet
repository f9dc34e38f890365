// A trip, as the page shows it and sends it.
import time { Date }
import ./miles { Reading, Span }

pub table Usage | label: Str {
  business      | "Business"
  private       | "Private"
}

pub table Usage.other(self) -> Usage {
  :business => :private
  :private  => :business
}

pub table Status | label: Str {
  waiting        | "Waiting"
  accepted       | "Accepted"
  returned       | "Returned"
}

pub type Note = Text where it.char_count() <= 200, "Keep the note to 200 characters."

pub type Reason = Text
  where not it.is_blank() and it.char_count() <= 200, "Give a reason of up to 200 characters."

// What a driver fills in.
pub data TripDetails { date: Date, start: Reading, end: Reading, usage: Usage, note: Note }

// The reading to split a trip at, and each part's use. `at` may be any number, so that one message
// gives the trip's own range.
pub data Split { at: Int, first: Usage, second: Usage }

// All that a decision about a trip rests on. The page sends this back with the decision, which is
// refused if any of it has changed.
pub data TripVersion { id: Text, details: TripDetails, status: Status }

// The note is blank, and there's no `return_reason`, for someone who may not read them.
// `switched_to` is for its driver, if approved switches have left the trip with the other use.
pub data TripLine {
  version: TripVersion,
  span: Span,
  car_id: Text,
  car: Text,
  driver_id: Text,
  driver: Text,
  clerk: Text?,
  return_reason: Text?,
  switched_to: Usage?,
  is_claim: Bool,
  is_mine: Bool,
  may_change: Bool,
  may_split: Bool,
  may_accept: Bool,
  may_return: Bool,
  may_switch_to: Usage?,
}
