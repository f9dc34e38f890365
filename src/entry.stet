// What's saved in a car's log. Trips and write-offs share a table, since they share an odometer.
import time { Date }
import server/store
import ../share/miles { Span }
import ../share/trip { Reason, Status, Usage }

// `is_claim` says that the trip was entered by claiming a gap.
pub data Trip { driver_id: Text, usage: Usage, is_claim: Bool }

pub type Kind = trip(Trip) | write_off(Reason)

// `clerk_id` is whoever accepted, returned or wrote off the miles.
pub data Entry {
  car_id: Text,
  date: Date,
  span: Span,
  kind: Kind,
  status: Status = :waiting,
  clerk_id: Text? = none,
} where kind is :trip(_) or status is :accepted

pub fn Entry.driver_id(self) -> Text? {
  if @kind is :trip(trip) { trip.driver_id } else { none }
}

pub fn Entry.is_claim(self) -> Bool { @kind is :trip(trip) and trip.is_claim }

// Returns whether the two differ in nothing but a clerk's decision.
pub fn Entry.has_same_facts(self, other: Entry) -> Bool {
  (@car_id, @date, @span, @kind) == (other.car_id, other.date, other.span, other.kind)
}

// A returned trip is off the chain until its driver sends it again.
pub fn Entry.holds_miles(self) -> Bool { @status is not :returned }

pub spec fn Entry.is_on_chain(self, car_id: Str, from: Int, to: Int) -> Bool {
  @car_id == car_id and @status is not :returned and from <= @span.start < to
}

// Returns the miles of a claim or a write-off that its earlier version didn't hold.
pub fn Entry.taken_from_gaps(self, earlier: Entry?) -> List<Span> {
  // The rules and the mutations both call this, so only this claim would notice if it let one off.
  claim every mile: Int {
    (any taken in result { taken.has(mile) })
      == (@span.has(mile)
        and @status is not :returned
        and (@kind is :write_off(_) | :trip(Trip { is_claim: true, .. }))
        and not (earlier is some(held)
          and held.status is not :returned
          and held.car_id == @car_id
          and held.span.has(mile)))
  }

  if not @holds_miles() or (@kind is :trip(trip) and not trip.is_claim) { return [] }
  if earlier is some(was) and was.holds_miles() and was.car_id == @car_id {
    return @span.without(was.span)
  }

  [@span]
}

// A search for whoever has a mile only goes this far back along the chain. The few entries that
// reach further have an index of their own. It's only for speed, and is no part of any rule.
pub const look_back_miles = 250

pub data EntryIndexes {
  chain: store.Index<(Text, Int)>,         // by car and starting reading
  far_reaching: store.Index<(Text, Int)>,  // likewise
  returned: store.Index<Text>,             // by car
  driver: store.Index<Text>,
  waiting: store.Index<Text>,  // by driver
}

pub EntryIndexes is store.Indexes<Text, Entry> {
  fn add_keys(edit self, _id: Text, entry: Entry) {
    if entry.holds_miles() {
      @chain.add((entry.car_id, entry.span.start))
      if entry.span.miles() > look_back_miles {
        @far_reaching.add((entry.car_id, entry.span.start))
      }
    } else {
      @returned.add(entry.car_id)
    }

    if entry.kind is :trip(trip) {
      @driver.add(trip.driver_id)
      if entry.status is :waiting { @waiting.add(trip.driver_id) }
    }
  }
}
