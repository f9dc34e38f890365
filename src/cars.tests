import test_tabs { css }
import server/scenarios
import ./main { play }
import ./months { EndReading }
import ./trips
import ./testing/accounts { signed_in }
import ./testing/actions { closing_call, logged, read_odometer }
import ./testing/dates { february, january, march }
import ./testing/office { Office, open_office }
import ./testing/results { outline }
import ./testing/samples { drive, golf, polo }

test "a clerk adds the first car" with scenarios, test_tabs {
  play(() => {
    tab = signed_in("admin").open_tab("/")
    expect tab.is_visible("There are no cars yet")
    tab.click("Add a car")
    tab.type("Name", "Golf")
    tab.type("Plate", "AB12 CDE")
    tab.type("Opening reading", "41200")
    tab.click("Add the car")
    expect tab.texts(css(".car-card h2")) == ["Golf"]
    expect tab.attribute(css(".odometer"), "aria-label") == "Odometer: 41,200 miles"
  })
}

test "two cars can't share a plate, however it's written" with scenarios {
  play(() => {
    clerk = signed_in("admin")
    _ = clerk.send(Server.cars.add(golf()))
    expect clerk.send(Server.cars.add(CarDetails { ..golf(), plate: "ab-12cde" })) fails e
      and e.message == "Golf already has that plate."
  })
}

test "a log starts this month or in the past year" {
  now = march.first_day().start_of_day()
  check_first_month(march, now)
  check_first_month(YearMonth { year: 2026, month: 3 }, now)
  expect check_first_month(YearMonth { year: 2026, month: 2 }, now) fails _
  expect check_first_month(YearMonth { year: 2027, month: 4 }, now) fails _
}

test "the start and end of a log can move, but not past its trips" with scenarios {
  play(() => {
    Office { clerk, ann, car, .. } = open_office()
    _ = logged(ann, car, drive(1010, 1040))
    _ = logged(ann, car, drive(1040, 1050, on: march.first_day()))
    mistakes = [
      (CarDetails { ..golf(), first_reading: 1011 }, "The log already has miles from 1,010."),
      (CarDetails { ..golf(), first_month: march }, "The log already has miles in February 2027."),
      (CarDetails { ..golf(), last_month: february }, "The log already has miles in March 2027."),
      (CarDetails { ..golf(), last_month: january }, "Choose February 2027 or later."),
    ]

    for (details, reason) in mistakes {
      expect clerk.send(Server.cars.update(car, Edit.of(golf(), details))) fails e
        and e.message == reason
    }

    _ = clerk.send(Server.cars.update(car, Edit.of(golf(), CarDetails {
      ..golf(),
      first_reading: 1010,
    })))

    expect outline(ann, car) == ["1010-1040 Ann"]
  })
}

test "a car can't leave the pool with miles that only a month-end reading shows" with scenarios {
  play(() => {
    Office { clerk, car, .. } = open_office()
    (blank, entered) = (EndReading { reading: none }, EndReading { reading: 1300 })
    _ = clerk.send(Server.months.set_end_reading(car, march, Edit.of(blank, entered)))
    retiring =
      Server.cars.update(car, Edit.of(golf(), CarDetails { ..golf(), last_month: february }))
    expect clerk.send(retiring) fails e
      and e.message == "That would leave out the reading of 1,300 at the end of March 2027."
    expect outline(clerk, car, march) == ["1000-1300 gap -/-"]

    // If the reading was the mistake, the clerk clears it first.
    _ = clerk.send(Server.months.set_end_reading(car, march, Edit.of(entered, blank)))
    _ = clerk.send(retiring)
  })
}

test "the start of a log can't move once a month has closed" with scenarios {
  play(() => {
    Office { clerk, car, .. } = open_office()
    clerk.send(closing_call(clerk, car))
    moved = each(
      CarDetails { ..golf(), first_reading: 900 },
      CarDetails { ..golf(), first_month: january },
    )
    expect clerk.send(Server.cars.update(car, Edit.of(golf(), moved))) fails e
      and e.message.contains("can't move")
  })
}

test "a car that has left the pool takes no more trips" with scenarios, test_tabs {
  play(() => {
    Office { clerk, ann, car, .. } = open_office()
    read_odometer(clerk, car, february, 1000)
    clerk.send(closing_call(clerk, car))
    tab = clerk.open_tab("/")
    tab.click("Edit Golf")
    tab.type("Its log ends in", "February 2027")
    tab.click("Save")
    expect tab.is_visible("Cars that have left the pool")
      and not tab.is_visible("Log a trip in Golf")
    expect ann.send(Server.trips.log(car, drive(1000, 1010, on: march.first_day()))) fails e
      and e.message == "This car's log ended in February 2027."
  })
}

test "the form sends the clerk to the next month for a final reading" with scenarios, test_tabs {
  play(() => {
    Office { clerk, car, .. } = open_office()
    clerk.send(closing_call(clerk, car))
    tab = clerk.open_tab("/")
    tab.click("Edit Golf")
    tab.type("Its log ends in", "February 2027")
    tab.click("Save")
    expect tab.has_text(css("dialog"), "Choose March 2027, and give the final reading there.")
    tab.type("Its log ends in", "March 2027")
    tab.click("Save")
    expect tab.is_visible("Its last month in the pool is March 2027.")
  })
}

// Only an earlier build could have saved such a car, so no scene can make one.
test "a car whose log has already ended with no reading can get a new name and plate" {
  closing = Closing {
    month: february,
    first: 1000,
    last: 1000,
    clerk_id: "cat",
    at: Moment.epoch(),
  }

  saved = car_from(CarDetails { ..golf(), last_month: february }, [closing])
  renamed = Car { ..saved, name: "Old Golf", plate: "G2" }
  check_final_reading(State {}, "golf", saved, renamed)
  expect check_final_reading(State {}, "golf", Car { ..saved, last_month: none }, renamed) fails _
}

// Only an earlier build could have saved the second of these.
test "a plate with a blank character can be kept, and isn't given to another car without it" {
  var db = State {}
  db.cars.insert("golf", car_from(golf(), []))
  db.cars.insert("twin", car_from(CarDetails { ..polo(), plate: "AB12 CDE\u{2800}" }, []))
  check_plate(db, "golf", "AB12 CDE")
  check_plate(db, "twin", "AB12 CDE\u{2800}")
  expect check_plate(db, "twin", "AB12 CDF\u{2800}") fails _

  db.cars.remove("golf")
  check_plate(db, "twin", "AB12 CDE")
  expect check_plate(db, "new", "AB12 CDE") fails _
}
