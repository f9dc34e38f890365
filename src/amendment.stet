// An amendment to a closed month, as it's saved. It changes what's charged, and never the sheet.
// The code calls it that whether it's waiting, approved or declined. Screens and refusals also say
// "request".
import server/store
import ../share/amendment_line { AmendmentKind, Outcome }
import ../share/miles { Span }
import ../share/trip { Usage }

// `subject_id` is the write-off that's taken over, or the trip or takeover that's switched. `usage`
// is what's asked for, and `clerk_id` is whoever approved or declined it.
pub data Amendment {
  kind: AmendmentKind,
  subject_id: Text,
  car_id: Text,
  span: Span,
  driver_id: Text,
  usage: Usage,
  outcome: Outcome = :waiting,
  clerk_id: Text? = none,
}

pub fn Amendment.stands(self) -> Bool { @outcome is not :declined }

pub spec fn Amendment.stands_between(self, car_id: Str, from: Int, to: Int) -> Bool {
  @car_id == car_id and @outcome is not :declined and from <= @span.start < to
}

// A trip or an approved takeover, with the use that its switches have left it with.
pub data Holding { driver_id: Text, car_id: Text, span: Span, usage: Usage }

pub spec fn Holding.private_miles_of(self, driver_id: Str) -> Int {
  if @driver_id == driver_id and @usage is :private { @span.miles() } else { 0 }
}

pub data AmendmentIndexes {
  standing: store.Index<(Text, Int)>,  // by car and starting reading
  driver: store.Index<Text>,
  waiting: store.Index<Text>,          // by driver
  waiting_switch: store.Index<Text>,   // by subject
  approved_switch: store.Index<Text>,  // likewise
}

pub AmendmentIndexes is store.Indexes<Text, Amendment> {
  fn add_keys(edit self, _id: Text, amendment: Amendment) {
    @driver.add(amendment.driver_id)
    if amendment.stands() { @standing.add((amendment.car_id, amendment.span.start)) }
    if amendment.outcome is :waiting { @waiting.add(amendment.driver_id) }
    if amendment.kind is :switch {
      if amendment.outcome is :waiting { @waiting_switch.add(amendment.subject_id) }
      if amendment.outcome is :approved { @approved_switch.add(amendment.subject_id) }
    }
  }
}
