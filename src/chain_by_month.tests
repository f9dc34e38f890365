import sim
import tasks
import ./car { Car, Closing }
import ./entry { Trip }
import ./testing/dates { january, march }
import ./testing/samples { span }

type Small = Int where 0 <= it <= 8
type MonthsLater = Int where 0 <= it <= 2

test "each trip is on exactly one sheet, however its date and readings disagree" (
  trips: List<(Small, Small, MonthsLater, Bool)>,
  end_reading: Small?,
) {
  car = Car { name: "Golf", plate: "G1", first_month: january, first_reading: 0 }
  var db = State {}
  db.cars.insert("golf", car)
  if end_reading is some(reading) { db.end_readings.put(("golf", january.last_day()), reading) }
  for i, (start, extra, later, is_accepted) in trips {
    db.entries.insert("{i}", Entry {
      car_id: "golf",
      date: january.first_day().plus_months(later) else panic("that's a date"),
      span: span(start, start + extra + 1),
      kind: :trip(Trip { driver_id: "ann", usage: :business, is_claim: false }),
      status: if is_accepted { :accepted } else { :waiting },
    })
  }

  now = march.first_day().start_of_day()
  var reach = 0, ids = List<Text>()
  for sheet in open_sheets(db, "golf", now) {
    expect sheet.first == reach
    expect sheet.spans() == sheet.spans().sorted_by(it => it.start)
    for (id, entry) in sheet.entries {
      expect sheet.first <= entry.span.start and entry.span.end <= sheet.last
      expect sheet.month <= entry.date.year_month()
      ids.push(id)
    }

    // The checklist and the proved test have to agree, or a month that looks ready couldn't close.
    Readiness { gaps, overlaps, waiting, .. } = sheet.readiness(car, now)
    expect db.is_settled("golf", sheet.first, sheet.last) == (gaps + overlaps + waiting == 0)
    reach = sheet.last
  }

  expect ids.sorted() == db.entries.all().keys()
}

test "a closed month isn't shown if its saved trips don't account for it" {
  now = march.first_day().start_of_day()
  closing = Closing { month: january, first: 0, last: 10, clerk_id: "clerk", at: now }
  var db = State {}
  db.cars.insert("golf", Car {
    name: "Golf",
    plate: "G1",
    first_month: january,
    first_reading: 0,
    closings: [closing],
  })

  sim.allow_panics(1)
  expect tasks.isolated(() => of_month(db, "golf", january, now)) fails tasks.StopReport(_)
}
