// Reads the saved amendments.
part of state

pub fn State.amendment(self, id: Str) -> Amendment {
  @amendments.get(id) else fail calls.not_found("That request has been withdrawn.")
}

// Returns a car's waiting and approved amendments that start between two readings, in order.
pub fn State.standing(self, car_id: Str, from: Int, to: Int) -> List<(Text, Amendment)> {
  claim every (id, amendment) in result {
    @amendments.row(id) == amendment and amendment.stands_between(car_id, from, to)
  }

  claim every id: Text {
    if @amendments.row(id) is some(amendment) and amendment.stands_between(car_id, from, to) {
      any found in result { found.0 == id }
    }
  }

  @amendments.all_by(it => it.standing).from((car_id, from)).before((car_id, to)).to_list()
}

// Returns a waiting or approved takeover of some of these miles, other than the one with this id.
pub fn State.rival_takeover(self, id: Str, car_id: Str, span: Span) -> Amendment? {
  // The rules and the mutations both call this, so only this claim would notice if it missed one.
  claim (result is not none) == any other_id: Text {
    other_id != id
      and @amendments.row(other_id) is some(other)
      and other.kind is :takeover
      and other.outcome is not :declined
      and other.car_id == car_id
      and other.span.overlaps(span)
  }

  found = @standing(car_id, 0, span.end).first_where(((other_id, other)) => {
    other_id != id and other.kind is :takeover and other.span.overlaps(span)
  })

  found.map(((_, other)) => other)
}

pub fn State.count_waiting_switches(self, subject_id: Text) -> Int {
  spec counted = @amendments.rows_with(it => it.waiting_switch, subject_id)
  claim result == min(counted.size(), 1 << 50)
  claim every id: Text { counted.has(id) == @is_switch(id, subject_id, :waiting) }

  @amendments.count_by(it => it.waiting_switch, subject_id)
}

pub fn State.count_approved_switches(self, subject_id: Text) -> Int {
  spec counted = @amendments.rows_with(it => it.approved_switch, subject_id)
  claim result == min(counted.size(), 1 << 50)
  claim every id: Text { counted.has(id) == @is_switch(id, subject_id, :approved) }

  @amendments.count_by(it => it.approved_switch, subject_id)
}

spec fn State.is_switch(self, id: Str, subject_id: Str, outcome: Outcome) -> Bool {
  @amendments.row(id) is some(amendment)
    and amendment.kind is :switch
    and amendment.subject_id == subject_id
    and amendment.outcome == outcome
}

// Returns the trip in a closed month, or the approved takeover, that has this id.
pub fn State.holding(self, id: Text) -> Holding? {
  // The rules and the mutations both call this, so only this claim would notice the wrong driver.
  claim if result is some(held) {
    if @entries.row(id) is some(entry) {
      entry.kind is :trip(trip)
        and (held.driver_id, held.car_id, held.span) == (trip.driver_id, entry.car_id, entry.span)
        and entry.status is not :returned
        and entry.span.start < @open_reading(entry.car_id)
    } else {
      @amendments.row(id)
          is some(Amendment { kind: :takeover, outcome: :approved, driver_id, car_id, span, .. })
        and (held.driver_id, held.car_id, held.span) == (driver_id, car_id, span)
    }
  }

  entry = @entries.get(id) else return @takeover_holding(id, try @amendments.get(id))
  if @is_closed(entry) { @trip_holding(id, entry) } else { none }
}

// Returns the trips and the approved takeovers between a closed month's readings.
pub fn State.holdings(self, car_id: Str, first: Int, last: Int) -> List<Holding> {
  claim every driver_id: Text {
    result.sum(held => held.private_miles_of(driver_id))
      == billing.private_miles(self, driver_id, car_id, first, last)
  }

  @trip_holdings(@chain(car_id, first, last)) + @takeover_holdings(@standing(car_id, first, last))
}

fn State.trip_holdings(self, entries: [(Text, Entry)]) -> List<Holding> {
  claim every driver_id: Text {
    result.sum(held => held.private_miles_of(driver_id))
      == entries.sum(it => billing.driven(self, driver_id, it.0, it.1))
  }

  entries.filter_map(((id, entry)) => @trip_holding(id, entry))
}

fn State.takeover_holdings(self, amendments: [(Text, Amendment)]) -> List<Holding> {
  claim every driver_id: Text {
    result.sum(held => held.private_miles_of(driver_id))
      == amendments.sum(it => billing.taken_over(self, driver_id, it.0, it.1))
  }

  amendments.filter_map(((id, amendment)) => @takeover_holding(id, amendment))
}

fn State.trip_holding(self, id: Text, entry: Entry) -> Holding? {
  :trip(Trip { driver_id, usage, .. }) = entry.kind else return none
  Holding { driver_id, car_id: entry.car_id, span: entry.span, usage: @usage_now(id, usage) }
}

fn State.takeover_holding(self, id: Text, amendment: Amendment) -> Holding? {
  Amendment { kind, outcome, driver_id, car_id, span, usage, .. } = amendment
  if kind is not :takeover or outcome is not :approved { return none }
  Holding { driver_id, car_id, span, usage: @usage_now(id, usage) }
}

// Only one switch of any miles waits at a time, so each that's approved undoes the one before.
fn State.usage_now(self, id: Text, first: Usage) -> Usage {
  if @count_approved_switches(id) % 2 == 0 { first } else { first.other() }
}
