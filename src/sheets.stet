// The queries that show a month's sheet, with its gaps and overlaps among its trips.
// chain_by_month.stet decides which miles are on it.
part sheets_truth

import time { YearMonth }
import server/backend { Now, User }
import ../share/amendment_line { AmendmentLine }
import ../share/miles { Reading, Span }
import ../share/money { Rate }
import ../share/readiness { Readiness }
import ../share/sheet_rows { Content, Neighbor, Row, Sides, WriteOffLine, net_miles }
import ../share/trip { TripLine, Usage }
import ./access { Viewer }
import ./chain_by_month { Sheet }
import ./entry { Entry }
import ./state { State }

pub data Closed { clerk: Text, at: Moment }

pub data SheetPage {
  car_id: Text,
  car: Text,
  plate: Text,
  month: YearMonth,
  months: List<YearMonth>,  // all that the car has a sheet for
  first: Int,
  last: Int,
  rows: List<Row>,
  returned: List<TripLine>,
  given_up: List<Link>,  // the returned trips that had any of these miles, wherever they're listed
  end_reading: Reading?,
  readiness: Readiness,
  closed: Closed?,
  may_settle: Bool,
  rate: Rate?,
  may_set_rate: Bool,
  amendments: List<AmendmentLine>,  // waiting and approved
}

export query show(user: User, now: Now, db: State, car_id: Text, month: YearMonth) -> SheetPage {
  claim if succeeds {
    chain_by_month.of_month(db, car_id, month, now) returns saved
      and (result.first, result.last) == (saved.first, saved.last)
      and are_right(db, access.viewer(user), car_id, saved, result.rows)
      and has_each_returned(db, car_id, saved, result.returned)
  }

  (viewer, car) = (access.viewer(user), db.car(car_id))
  shown = chain_by_month.of_month(db, car_id, month, now)
  SheetPage {
    car_id,
    car: car.name,
    plate: car.plate,
    month,
    months: chain_by_month.months(car, now),
    first: shown.first,
    last: shown.last,
    rows: rows_of(db, viewer, car_id, shown),
    returned: returned_in(db, viewer, car_id, shown),
    given_up: given_up_in(db, viewer, car_id, shown),
    end_reading: shown.end_reading,
    readiness: shown.readiness(car, now),
    closed: car.closing(month).map(it => Closed { clerk: db.name_of(it.clerk_id), at: it.at }),
    may_settle: viewer.is_clerk and car.closing(month) is none,
    rate: db.rate(car_id, month),
    may_set_rate: viewer.is_clerk,
    amendments: db.standing(car_id, shown.first, shown.last)
      .map(((id, _)) => viewer.amendment_line(db, id)),
  }
}

pub fn returned_in(db: State, viewer: Viewer, car_id: Str, shown: Sheet) -> List<TripLine> {
  claim if succeeds { has_each_returned(db, car_id, shown, result) }

  var lines = List<TripLine>()
  for (id, entry) in db.entries.all_with_key(it => it.returned, car_id).to_list() {
    if entry.date.year_month() == shown.month or shown.first <= entry.span.start < shown.last {
      lines.push(viewer.trip_line(db, id))
    }
  }

  lines
}

fn given_up_in(db: State, viewer: Viewer, car_id: Str, shown: Sheet) -> List<Link> {
  db.entries
    .all_with_key(it => it.returned, car_id)
    .values()
    .filter(entry => entry.span.start < shown.last and shown.first < entry.span.end)
    .map(entry => Link { span: entry.span, owner: neighbor(db, viewer, entry) })
}

pub data Place { car_id: Text, month: YearMonth }

// Says which sheet shows a trip. That's an earlier one than its date's if the readings say so.
export query find_trip(_user: User, now: Now, db: State, id: Text) -> Place {
  Entry { car_id, date, status, .. } = db.trip(id)
  if status is :returned { return Place { car_id, month: date.year_month() } }
  for month in chain_by_month.months(db.car(car_id), now).reversed() {
    if chain_by_month.of_month(db, car_id, month, now).entries
        .any(((other_id, _)) => other_id == id) {
      return Place { car_id, month }
    }
  }

  panic("every trip that has miles is on a sheet")
}

pub data Link { span: Span, owner: Neighbor }

// The miles that aren't in a closed month, and who has them.
pub data OpenChain { first: Reading, last: Reading, links: List<Link> }

// A form checks its readings against this. `without` is the id of a trip that's being corrected.
export query open_chain(
  user: User,
  now: Now,
  db: State,
  car_id: Text,
  without: Text?,
) -> OpenChain {
  viewer = access.viewer(user)
  first = db.car(car_id).open_reading()
  others = db.chain(car_id, first).filter(((id, _)) => without != id)
  OpenChain {
    first,
    last: chain_by_month.open_sheets(db, car_id, now).last()?.last else first,
    links: others.map(((_, entry)) => Link {
      span: entry.span,
      owner: neighbor(db, viewer, entry),
    }),
  }
}

// A gap or an overlap comes just before the later of the entries on its two sides.
pub fn rows_of(db: State, viewer: Viewer, car_id: Str, shown: Sheet) -> List<Row> {
  proved require shown.is_from(db, car_id)
  claim if succeeds { are_right(db, viewer, car_id, shown, result) }

  var placed = gap_rows(db, viewer, car_id, shown) + overlap_rows(db, viewer, shown)
  for position, (id, entry) in shown.entries {
    invariant every (_, row) in placed { is_true(db, viewer, car_id, shown, row) }
    invariant placed.sum(it => net_miles(it.1)) + shown.spans()[position..].sum(it => it.miles())
      == shown.last - shown.first
    invariant every driver_id: Text {
      every usage: Usage {
        placed.sum(it => it.1.miles_of(driver_id, usage))
          == shown.entries[..position].sum(it => saved_miles(it.1, driver_id, usage))
      }
    }

    placed.push((position, entry_row(db, viewer, id, entry)))
  }

  placed.sort_by(((position, _)) => position)
  placed.map(((_, row)) => row)
}

fn gap_rows(db: State, viewer: Viewer, car_id: Str, shown: Sheet) -> List<(Int, Row)> {
  claim every (_, row) in result { is_true(db, viewer, car_id, shown, row) }
  claim every (_, row) in result { row.content is :gap(_) }
  claim result.sum(it => net_miles(it.1)) == shown.gaps().sum(gap => gap.span.miles())

  shown.gaps().map(gap => {
    // At either end of the sheet, the neighbor is in another month.
    before = if gap.before is some(i) {
      some(shown.entries[i].1)
    } else {
      db.entry_before(car_id, shown.first)
    }

    after = if gap.after is some(i) {
      some(shown.entries[i].1)
    } else {
      db.entry_after(car_id, shown.last)
    }

    row = Row {
      id: "gap {gap.span.start}",
      span: gap.span,
      content: :gap(sides(db, viewer, before, after)),
    }

    (Int(gap.after else shown.entries.size), row)
  })
}

fn overlap_rows(db: State, viewer: Viewer, shown: Sheet) -> List<(Int, Row)> {
  claim every (_, row) in result {
    row.content is :overlap(around) and both_have(db, viewer, shown, around, row.span)
  }

  claim result.sum(it => net_miles(it.1)) == -shown.overlaps().sum(it => it.span.miles())

  shown.overlaps().map(overlap => {
    ((_, earlier), (id, later)) = (shown.entries[overlap.earlier], shown.entries[overlap.later])
    row = Row {
      id: "overlap {id}",
      span: overlap.span,
      content: :overlap(sides(db, viewer, earlier, later)),
    }

    (Int(overlap.later), row)
  })
}

fn entry_row(db: State, viewer: Viewer, id: Str, entry: Entry) -> Row {
  content: Content = match entry.kind {
    :trip(_) => :trip(viewer.trip_line(db, id))
    :write_off(reason) => :write_off(WriteOffLine {
      reason,
      clerk: db.name_of(entry.clerk_id else panic("a write-off is signed")),
    })
  }

  Row { id, span: entry.span, content }
}

fn sides(db: State, viewer: Viewer, before: Entry?, after: Entry?) -> Sides {
  Sides {
    before: before.map(entry => neighbor(db, viewer, entry)),
    after: after.map(entry => neighbor(db, viewer, entry)),
  }
}

fn neighbor(db: State, viewer: Viewer, entry: Entry) -> Neighbor {
  Neighbor {
    driver: entry.driver_id().map(id => db.name_of(id)),
    date: entry.date,
    is_mine: viewer.drove(entry),
  }
}
