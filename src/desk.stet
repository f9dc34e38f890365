// The clerk's work across the whole pool.
import time { YearMonth }
import server/backend { Now, Staff }
import ../share/amendment_line { AmendmentLine }
import ../share/readiness { Readiness }
import ../share/trip { TripLine }
import ./access
import ./calendar
import ./chain_by_month
import ./state { State }

pub data WaitingTrip { line: TripLine, month: YearMonth, overlaps: Bool }

// A month that's over, but isn't closed.
pub data DueMonth { car_id: Text, car: Text, readiness: Readiness }

// `requests` has the waiting amendments, under the word that the screen uses.
pub data Desk {
  trips: List<WaitingTrip> = [],
  requests: List<AmendmentLine> = [],
  months: List<DueMonth> = [],
}

export query to_do(staff: Staff, now: Now, db: State) -> Desk {
  amendment_ids = db.amendments.all_by(it => it.waiting).keys().sorted()
  var desk = Desk { requests: amendment_ids.map(id => access.clerk(staff).amendment_line(db, id)) }
  for (car_id, car) in db.cars.all().to_list() {
    for open in chain_by_month.open_sheets(db, car_id, now) {
      desk.trips += waiting_trips(db, access.clerk(staff), open)
      if calendar.is_over(open.month, now) {
        desk.months.push(DueMonth { car_id, car: car.name, readiness: open.readiness(car, now) })
      }
    }
  }

  desk
}

fn waiting_trips(db: State, clerk: access.Viewer, open: chain_by_month.Sheet) -> List<WaitingTrip> {
  disputed = Set.of(open.overlaps().flat_map(overlap => [overlap.earlier, overlap.later]))
  var waiting = List<WaitingTrip>()
  for i, (id, entry) in open.entries {
    if entry.status is not :waiting { continue }
    overlaps = disputed.has(i)
    waiting.push(WaitingTrip { line: clerk.trip_line(db, id), month: open.month, overlaps })
  }

  waiting
}
