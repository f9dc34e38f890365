// Reads a car's chain from the saved entries.
part of state

// Returns a car's trips and write-offs that start between two readings, in the odometer's order.
// That none comes twice is only tested, since the prover doesn't know that of an index.
pub fn State.chain(self, car_id: Str, from: Int, to: Int = max_reading) -> List<(Text, Entry)> {
  claim every (id, entry) in result {
    @entries.row(id) == entry and entry.is_on_chain(car_id, from, to)
  }

  claim every id: Text {
    if @entries.row(id) is some(entry) and entry.is_on_chain(car_id, from, to) {
      any found in result { found.0 == id }
    }
  }

  claim every j in 0..result.size {
    every i in 0..j { result[i].1.span.start <= result[j].1.span.start }
  }

  @entries.all_by(it => it.chain).from((car_id, from)).before((car_id, to)).to_list()
}

// Whether a list has each saved entry that starts between two readings, and nothing else.
pub spec fn State.has_just(self, listed: [(Text, Entry)], car_id: Str, from: Int, to: Int) -> Bool {
  (every (id, entry) in listed {
    @entries.row(id) == entry and entry.is_on_chain(car_id, from, to)
  })
    and (every id: Text {
      if @entries.row(id) is some(entry) and entry.is_on_chain(car_id, from, to) {
        any found in listed { found.0 == id }
      }
    })
}

// Returns the entry that reaches furthest, of those that start before a reading. The prover can't
// tell which row a walk's `limit` leaves, so that's only tested, here and in `entry_after`.
pub fn State.entry_before(self, car_id: Str, reading: Int) -> Entry? {
  claim if result is some(entry) { @has_entry(entry) and entry.is_on_chain(car_id, 0, reading) }
  claim every id: Text {
    if @entries.row(id) is some(other) and other.is_on_chain(car_id, 0, reading) {
      result is some(entry) and (@is_closed(other) or other.span.end <= entry.span.end)
    }
  }

  open = @chain(car_id, @open_reading(car_id), reading).map(((_, entry)) => entry)
  if open.max_by(entry => entry.span.end) is some(furthest) { return furthest }

  // Closed months have no overlaps, so the last to start is the last to end.
  @entries
    .all_by(it => it.chain)
    .under(car_id)
    .before((car_id, reading))
    .reversed()
    .limit(1)
    .values()
    .first()
}

// Returns the first entry that starts at a reading or after it.
pub fn State.entry_after(self, car_id: Str, reading: Int) -> Entry? {
  claim if result is some(entry) {
    @has_entry(entry) and entry.is_on_chain(car_id, reading, max_reading)
  }

  claim every id: Text {
    if @entries.row(id) is some(other) and other.is_on_chain(car_id, reading, max_reading) {
      result is not none
    }
  }

  @entries.all_by(it => it.chain).under(car_id).from((car_id, reading)).limit(1).values().first()
}

spec fn State.has_entry(self, entry: Entry) -> Bool {
  any id: Text { @entries.row(id) == entry }
}

pub type Among = all | accepted

// Returns an entry in an open month that has some of these miles, other than the one with this id.
pub fn State.rival(self, id: Str, car_id: Str, span: Span, among: Among) -> Entry? {
  // The rules and the mutations both call this, so only this claim would notice if it missed one.
  claim (result is not none) == any other_id: Text {
    other_id != id
      and @entries.row(other_id) is some(other)
      and other.is_on_chain(car_id, @open_reading(car_id), max_reading)
      and other.span.overlaps(span)
      and (among is :all or other.status is :accepted)
  }

  first = @open_reading(car_id)
  near = max(first, span.start - look_back_miles)
  candidates = @far_reaching_entries(car_id, first, near) + @chain(car_id, near, span.end)
  found = candidates.first_where(((other_id, other)) => {
    other_id != id and other.span.overlaps(span) and (among is :all or other.status is :accepted)
  })

  found.map(((_, other)) => other)
}

// Like `chain`, but returns just the entries that are longer than `look_back_miles`.
fn State.far_reaching_entries(self, car_id: Str, from: Int, to: Int) -> List<(Text, Entry)> {
  claim every (id, entry) in result {
    @entries.row(id) == entry and entry.is_on_chain(car_id, from, to)
  }

  claim every id: Text {
    if @entries.row(id) is some(entry)
        and entry.is_on_chain(car_id, from, to)
        and entry.span.miles() > look_back_miles {
      any found in result { found.0 == id }
    }
  }

  @entries.all_by(it => it.far_reaching).from((car_id, from)).before((car_id, to)).to_list()
}

// Returns whether a month could close between these readings.
pub fn State.is_settled(self, car_id: Str, first: Reading, last: Reading) -> Bool {
  // This is the brief's rule, about every saved row.
  claim if result {
    every mile in first..last {
      any id: Text {
        @has_mile(id, car_id, mile) and @entries.row(id)?.status == :accepted
      }
    }
  }

  claim if result {
    every mile in first..last {
      every id: Text {
        every other_id: Text {
          if @has_mile(id, car_id, mile) and @has_mile(other_id, car_id, mile) { id == other_id }
        }
      }
    }
  }

  entries = @chain(car_id, 0, last).filter(((_, entry)) => entry.span.end > first)
  entries.all(((_, entry)) => entry.status is :accepted)
    and chain.is_unbroken(entries.map(((_, entry)) => entry.span), first, last)
}

spec fn State.has_mile(self, id: Str, car_id: Str, mile: Int) -> Bool {
  @entries.row(id) is some(entry)
    and entry.car_id == car_id
    and entry.status is not :returned
    and entry.span.start <= mile < entry.span.end
}
