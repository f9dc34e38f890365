// An amendment to a closed month, as the page shows it.
import time { YearMonth }
import ./miles { Span }
import ./trip { Usage }

pub type AmendmentKind = takeover | switch

pub table Outcome | label: Str {
  waiting         | "Waiting"
  approved        | "Approved"
  declined        | "Declined"
}

// There's no `reason` or `decline_reason` for someone who may not read it.
pub data AmendmentLine {
  key id: Text,
  kind: AmendmentKind,
  car_id: Text,
  car: Text,
  month: YearMonth,
  span: Span,
  usage: Usage,
  driver: Text,
  reason: Text?,
  outcome: Outcome,
  clerk: Text?,
  decline_reason: Text?,
  may_withdraw: Bool,
  may_decide: Bool,
  may_switch_to: Usage?,
}
