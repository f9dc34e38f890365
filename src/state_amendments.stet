// Reads the saved amendments.
part of state

pub fn State.amendment(self, id: Str) -> Amendment {
  @amendments.get(id) else fail calls.not_found("That request has been withdrawn.")
}

// Returns a car's waiting and approved amendments that start between two readings, in order.
pub fn State.standing(self, car_id: Str, from: Int, to: Int) -> List<(Text, Amendment)> {
  @amendments.all_by(it => it.standing).from((car_id, from)).before((car_id, to)).to_list()
}

// Returns a waiting or approved takeover of some of these miles, other than the one with this id.
pub fn State.rival_takeover(self, id: Str, car_id: Str, span: Span) -> Amendment? {
  found = @standing(car_id, 0, span.end).first_where(((other_id, other)) => {
    other_id != id and other.kind is :takeover and other.span.overlaps(span)
  })

  found.map(((_, other)) => other)
}

pub fn State.count_waiting_switches(self, subject_id: Text) -> Int {
  @amendments.count_by(it => it.waiting_switch, subject_id)
}

// Returns the trip in a closed month, or the approved takeover, that has this id.
pub fn State.holding(self, id: Text) -> Holding? {
  entry = @entries.get(id) else return @takeover_holding(id, try @amendments.get(id))
  if @is_closed(entry) { @trip_holding(id, entry) } else { none }
}

// Returns the trips and the approved takeovers between a closed month's readings.
pub fn State.holdings(self, car_id: Str, first: Int, last: Int) -> List<Holding> {
  @chain(car_id, first, last).filter_map(((id, entry)) => @trip_holding(id, entry))
    + @standing(car_id, first, last).filter_map(((id, request)) => @takeover_holding(id, request))
}

fn State.trip_holding(self, id: Text, entry: Entry) -> Holding? {
  :trip(Trip { driver_id, usage, .. }) = entry.kind else return none
  Holding { driver_id, car_id: entry.car_id, span: entry.span, usage: @usage_now(id, usage) }
}

fn State.takeover_holding(self, id: Text, request: Amendment) -> Holding? {
  Amendment { kind, outcome, driver_id, car_id, span, usage, .. } = request
  if kind is not :takeover or outcome is not :approved { return none }
  Holding { driver_id, car_id, span, usage: @usage_now(id, usage) }
}

// Only one switch of any miles waits at a time, so each that's approved undoes the one before.
fn State.usage_now(self, id: Text, first: Usage) -> Usage {
  if @amendments.count_by(it => it.approved_switch, id) % 2 == 0 { first } else { first.other() }
}
