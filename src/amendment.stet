// A request to amend a closed month, as it's saved. It changes what's charged, and never the sheet.
import server/store
import ../share/amendment_line { AmendmentKind, Outcome }
import ../share/miles { Span }
import ../share/trip { Usage }

// `subject_id` is the write-off that's taken over, and `usage` is what's asked for. `clerk_id` is
// whoever approved or declined it.
pub data Amendment {
  kind: AmendmentKind,
  subject_id: Text,
  car_id: Text,
  span: Span,
  driver_id: Text,
  usage: Usage,
  outcome: Outcome = :waiting,
  clerk_id: Text? = none,
}

pub fn Amendment.stands(self) -> Bool { @outcome is not :declined }

pub data AmendmentIndexes {
  standing: store.Index<(Text, Int)>,  // by car and starting reading
  driver: store.Index<Text>,
  waiting: store.Index<Text>,  // by driver
}

pub AmendmentIndexes is store.Indexes<Text, Amendment> {
  fn add_keys(edit self, _id: Text, amendment: Amendment) {
    @driver.add(amendment.driver_id)
    if amendment.stands() { @standing.add((amendment.car_id, amendment.span.start)) }
    if amendment.outcome is :waiting { @waiting.add(amendment.driver_id) }
  }
}
