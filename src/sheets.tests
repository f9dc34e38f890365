import test_tabs { css }
import server/scenarios
import ./car { Car, Closing }
import ./cars
import ./entry { Trip }
import ./main { play }
import ./testing/actions { logged }
import ./testing/dates { feb, february, january, march }
import ./testing/office { Office, open_office }
import ./testing/results { outline }
import ./testing/samples { drive, span }

test "trips are lined up by reading, whatever order they were logged in" with scenarios {
  play(() => {
    Office { ann, bo, car, .. } = open_office()
    _ = logged(ann, car, drive(1090, 1120))
    _ = logged(bo, car, drive(1060, 1100))
    _ = logged(ann, car, drive(1010, 1040))
    expect outline(bo, car) == [
      "1000-1010 gap -/Ann",
      "1010-1040 Ann",
      "1040-1060 gap Ann/Bo",
      "1060-1100 Bo",
      "1090-1100 overlap Bo/Ann",
      "1090-1120 Ann",
    ]
  })
}

test "the miles between two months are a gap in the later one" with scenarios {
  play(() => {
    Office { ann, bo, car, .. } = open_office()
    _ = logged(ann, car, drive(1000, 1040))
    _ = logged(bo, car, drive(1055, 1100, on: march.first_day()))
    expect outline(bo, car) == ["1000-1040 Ann"]
    expect outline(bo, car, march) == ["1040-1055 gap Ann/Bo", "1055-1100 Bo"]
  })
}

test "an overlap between two months is shown in the earlier one" with scenarios {
  play(() => {
    Office { ann, bo, car, .. } = open_office()
    _ = logged(ann, car, drive(1000, 1040))
    _ = logged(bo, car, drive(1030, 1100, on: march.first_day()))
    _ = logged(ann, car, drive(1100, 1110, on: march.first_day()))
    expect outline(bo, car) == ["1000-1040 Ann", "1030-1040 overlap Ann/Bo", "1030-1100 Bo"]
    expect outline(bo, car, march) == ["1100-1110 Ann"]
  })
}

test "each car has a chain of its own" with scenarios {
  play(() => {
    Office { clerk, ann, bo, car } = open_office()
    polo = clerk.send(Server.cars.add(samples.polo()))
    _ = logged(ann, car, drive(1000, 1040))
    _ = logged(bo, polo, drive(1020, 1050))
    expect outline(bo, car) == ["1000-1040 Ann"]
    expect outline(bo, polo) == ["1000-1020 gap -/Bo", "1020-1050 Bo"]
  })
}

test "there's no sheet before a car's first month, or for one that hasn't begun" with scenarios {
  play(() => {
    Office { ann, car, .. } = open_office()
    for month in [january, YearMonth { year: 2027, month: 4 }] {
      expect ann.send(Server.sheets.show(car, month)) fails e and e.kind is :not_found
    }
  })
}

type Small = Int where 0 <= it <= 12
type Short = Int where 1 <= it <= 4

// January is closed at 10. Each trip's driver is named after the trip's id.
fn closed_january() -> State {
  closing = Closing { month: january, first: 0, last: 10, clerk_id: "", at: Moment.epoch() }
  car = Car {
    name: "Golf",
    plate: "G1",
    first_month: january,
    first_reading: 0,
    closings: [closing],
  }

  var db = State {}
  db.cars.insert("golf", car)
  add_trip(edit db, "early", "golf", january, span(0, 4))
  add_trip(edit db, "late", "golf", january, span(4, 10))
  add_trip(edit db, "in a car that sorts first", "audi", february, span(0, 50))
  add_trip(edit db, "in a car that sorts last", "polo", february, span(40, 50))
  db
}

fn add_trip(edit db: State, id: Str, car_id: Str, month: YearMonth, miles: Span) {
  trip = Trip { driver_id: id, usage: :business, is_claim: false }
  db.names.insert(id, id)
  db.entries.insert(id, Entry { car_id, date: month.first_day(), span: miles, kind: :trip(trip) })
}

test "a gap names the nearest drivers, even if they're in another month" (
  trips: List<(Small, Short, Bool)>,
  end_reading: Small,
) {
  var db = closed_january()
  db.end_readings.put(("golf", february.last_day()), 10 + end_reading)
  for i, (start, miles, is_later) in trips {
    month = if is_later { march } else { february }
    add_trip(edit db, "{i}", "golf", month, span(10 + 2 * start, 10 + 2 * start + miles))
  }

  golfs = db.entries.all().values().filter(entry => entry.car_id == "golf")
  for open in chain_by_month.open_sheets(db, "golf", march.first_day().start_of_day()) {
    for row in rows_of(db, access.viewer(backend.fake_user("ann")), "golf", open) {
      :gap(around) = row.content else continue
      before = db.entries.get(around.before?.driver else "")
      after = db.entries.get(around.after?.driver else "")
      expect before?.span.end
        == golfs.map(it => it.span.end).filter(end => end <= row.span.start).max()
      expect after?.span.start
        == golfs.map(it => it.span.start).filter(start => start >= row.span.end).min()
    }
  }
}

// ## Through the page

test "the sheet lists, adds up and draws a month" with scenarios, test_tabs {
  play(() => {
    Office { ann, bo, car, .. } = open_office()
    _ = logged(ann, car, drive(1000, 1040, on: feb(3), note: "Leeds"))
    _ = logged(bo, car, drive(1060, 1130, :private, on: feb(5), note: "Dentist"))
    _ = logged(ann, car, drive(1120, 1200, on: feb(8)))
    tab = ann.open_tab("/cars/{car}/2027-02")
    expect tab.texts(css(".chain .title")) == [
      "Ann · 40 miles, business",
      "20 miles unclaimed",
      "Bo · 70 miles, private",
      "10 miles logged twice",
      "Ann · 80 miles, business",
    ]
    expect tab.texts(css(".chain .detail")) == [
      "Feb 3 · Leeds",
      "Between your trip on Feb 3 and Bo's trip on Feb 5",
      "Feb 5",
      "In both Bo's trip on Feb 5 and your trip on Feb 8",
      "Feb 8",
    ]
    expect tab.texts(css(".readings"))[1..3] == ["1,040 to 1,060", "1,060 to 1,130"]
    expect tab.texts(css(".odometer")) == ["0 0 1 0 0 0", "0 0 1 2 0 0"]
      and tab.is_visible("200 miles")
    expect tab.texts(css(".legend dd")) == ["120 mi", "70 mi", "0 mi", "20 mi", "10 mi"]
    expect tab.attribute(css(".strip .gap"), "style") == "inset-inline-start: 20%; width: 10%;"
    expect tab.attribute(css(".strip .private"), "style") == "inset-inline-start: 30%; width: 35%;"
    expect tab.attribute(css(".strip .overlap"), "style") == "inset-inline-start: 60%; width: 5%;"
    expect tab.texts(css(".driver p")) == ["Ann 120 miles", "Bo 70 miles"]
    expect tab.attribute(css(".driver:last-child .private"), "style") == "width: 58.33%;"
    expect tab.attribute(css(".driver:last-child .business"), "style") == "width: 0%;"

    tab.click("Next month")
    expect tab.is_visible("No miles have been logged for March 2027.")
    expect tab.texts(css(".odometer")) == ["0 0 1 2 0 0", "0 0 1 2 0 0"]
  })
}

test "the sheet points out a trip whose date is in another month" with scenarios, test_tabs {
  play(() => {
    Office { ann, car, .. } = open_office()
    _ = logged(ann, car, drive(1000, 1040, on: march.first_day()))
    _ = logged(ann, car, drive(1040, 1050))
    expect ann.open_tab("/cars/{car}/2027-02").texts(css(".chain .badge"))
      == ["Dated in another month"]
  })
}
