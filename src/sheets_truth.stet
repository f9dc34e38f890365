// What it means for a sheet's rows to be right. Only claims use this, and it shares no code with
// the functions that make the rows.
part of sheets

// Each row is true, they add up to what the odometer shows, and each driver has just their own
// business and private miles.
pub spec fn are_right(db: State, viewer: Viewer, car_id: Str, shown: Sheet, rows: [Row]) -> Bool {
  (every row in rows { is_true(db, viewer, car_id, shown, row) })
    and rows.sum(net_miles) == shown.last - shown.first
    and (every driver_id: Text {
      every usage: Usage {
        rows.sum(row => row.miles_of(driver_id, usage))
          == shown.entries.sum(it => saved_miles(it.1, driver_id, usage))
      }
    })
}

// Closing a month shuts out a returned trip that starts or is dated in it, so each has to be shown.
pub spec fn has_each_returned(db: State, car_id: Str, shown: Sheet, lines: [TripLine]) -> Bool {
  every id: Text {
    if db.entries.row(id) is some(entry)
        and entry.car_id == car_id
        and entry.status is :returned
        and (entry.date.year_month() == shown.month
          or shown.first <= entry.span.start < shown.last) {
      any line in lines { line.version.id == id }
    }
  }
}

spec fn saved_miles(entry: Entry, driver_id: Str, usage: Usage) -> Int {
  :trip(trip) = entry.kind else return 0
  if trip.driver_id == driver_id and trip.usage == usage { entry.span.miles() } else { 0 }
}

// Whether a row says what's saved, and names the right people.
spec fn is_true(db: State, viewer: Viewer, car_id: Str, shown: Sheet, row: Row) -> Bool {
  match row.content {
    :trip(line) => db.entries.row(row.id) is some(entry)
      and entry.span == row.span
      and describes(db, line, entry)
    :write_off(line) => db.entries.row(row.id) is some(entry)
      and entry.span == row.span
      and entry.kind is :write_off(reason)
      and line.reason == reason
    :gap(around) => (every (_, entry) in shown.entries { not entry.span.overlaps(row.span) })
      and is_before(db, viewer, car_id, shown, around.before, row.span.start)
      and is_after(db, viewer, car_id, shown, around.after, row.span.end)
    :overlap(around) => both_have(db, viewer, shown, around, row.span)
  }
}

spec fn both_have(db: State, viewer: Viewer, shown: Sheet, around: Sides, span: Span) -> Bool {
  any j, (_, later) in shown.entries {
    any i, (_, earlier) in shown.entries {
      i < j
        and earlier.span.shared_with(later.span) == span
        and stands_for(db, viewer, around.before, earlier)
        and stands_for(db, viewer, around.after, later)
    }
  }
}

spec fn describes(db: State, line: TripLine, entry: Entry) -> Bool {
  entry.kind is :trip(trip)
    and line.driver_id == trip.driver_id
    and line.driver == (db.names.row(trip.driver_id) else "")
    and line.version.details.usage == trip.usage
    and line.version.details.date == entry.date
    and line.version.status == entry.status
}

spec fn is_before(
  db: State,
  viewer: Viewer,
  car_id: Str,
  shown: Sheet,
  side: Neighbor?,
  edge: Reading,
) -> Bool {
  if edge == shown.first {
    return stands_for(db, viewer, side, db.entry_before(car_id, edge))
  }

  any (_, entry) in shown.entries {
    entry.span.end == edge and stands_for(db, viewer, side, entry)
  }
}

spec fn is_after(
  db: State,
  viewer: Viewer,
  car_id: Str,
  shown: Sheet,
  side: Neighbor?,
  edge: Reading,
) -> Bool {
  if edge == shown.last {
    return stands_for(db, viewer, side, db.entry_after(car_id, edge))
  }

  any (_, entry) in shown.entries {
    entry.span.start == edge and stands_for(db, viewer, side, entry)
  }
}

spec fn stands_for(db: State, viewer: Viewer, side: Neighbor?, found: Entry?) -> Bool {
  entry = found else return side is none
  named = side else return false
  named.date == entry.date and match entry.kind {
    :trip(trip) => named.driver == (db.names.row(trip.driver_id) else "")
      and named.is_mine == (trip.driver_id == viewer.id)
    :write_off(_) => named.driver is none and not named.is_mine
  }
}
