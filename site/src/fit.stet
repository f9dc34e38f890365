// Tells a driver how their readings fit the chain while they can still look at the odometer.
import ../../share/miles { Reading, Span }
import ../../share/words { miles_text }
import ../../src/sheets { OpenChain }
import ./neighbors { describe }

pub view FitNotes(chain: OpenChain, start: Reading, end: Reading?) {
  if end is some(reading) and start < reading {
    span = Span { start, end: reading }
    problems = warnings(chain, span)
    <p><strong>{miles_text(span.miles())}</strong></p>
    for problem in problems { <p class="warning">{problem}</p> }
    if problems.is_empty() {
      <p class="success">"This joins up with the reading before it."</p>
    }
  } else {
    <p class="muted">"Now enter the reading when you parked."</p>
  }
}

fn warnings(chain: OpenChain, span: Span) -> List<Text> {
  var found = List<Text>()
  if span.is_very_long() { found.push("That's a very long trip. Check both readings.") }
  if span.start < chain.first {
    found.push("Trips can only start from {chain.first.with_commas()}.")
  }

  earlier = chain.links.filter(link => link.span.start < span.start)
  reach = earlier.map(link => link.span.end).max() else chain.first
  if reach < span.start {
    found.push("This leaves {miles_text(span.start - reach)} unclaimed before it.")
  }

  match chain.links.filter(link => link.span.overlaps(span)) {
    [] => {}
    [link] => found.push("This overlaps {describe(link.owner)}.")
    links => found.push("This overlaps {links.size} others in the log.")
  }

  found
}
