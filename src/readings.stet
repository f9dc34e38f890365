// The two readings that someone enters for a trip, a write-off or a takeover.
import calls
import ../share/miles { Reading, Span }

pub fn span_between(start: Reading, end: Reading) -> Span {
  if end <= start {
    fail calls.invalid("The end reading has to be higher than the start.", field: "end")
  }

  Span { start, end }
}
