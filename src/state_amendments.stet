// Reads the saved amendments.
part of state

pub fn State.amendment(self, id: Str) -> Amendment {
  @amendments.get(id) else fail calls.not_found("That request has been withdrawn.")
}

// Returns a car's waiting and approved amendments that start between two readings, in order.
pub fn State.standing(self, car_id: Str, from: Int, to: Int) -> List<(Text, Amendment)> {
  @amendments.all_by(it => it.standing).from((car_id, from)).before((car_id, to)).to_list()
}

// Returns a waiting or approved takeover of some of these miles, other than the one with this id.
pub fn State.rival_takeover(self, id: Str, car_id: Str, span: Span) -> Amendment? {
  found = @standing(car_id, 0, span.end)
    .first_where(((other_id, other)) => { other_id != id and other.span.overlaps(span) })

  found.map(((_, other)) => other)
}
