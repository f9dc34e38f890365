import test_tabs { css }
import server/scenarios { TestClient }
import ./account { signed_in }
import ./main { play }

// Scenes start on March 1, 2027, so February has just ended.
pub const january = YearMonth { year: 2027, month: 1 }
pub const february = YearMonth { year: 2027, month: 2 }
pub const march = YearMonth { year: 2027, month: 3 }

pub fn golf() -> CarDetails {
  CarDetails { name: "Golf", plate: "AB12 CDE", first_month: february, first_reading: 1000 }
}

pub fn polo() -> CarDetails { CarDetails { ..golf(), name: "Polo", plate: "XY34 ZZZ" } }

test "a clerk adds the first car" with scenarios, test_tabs {
  play(() => {
    tab = signed_in("admin").open_tab("/")
    expect tab.is_visible("There are no cars yet")
    tab.click("Add a car")
    tab.type("Name", "Golf")
    tab.type("Plate", "AB12 CDE")
    tab.type("Opening reading", "41200")
    tab.click("Add the car")
    expect tab.texts(css(".car-card h2")) == ["Golf"]
    expect tab.attribute(css(".odometer"), "aria-label") == "Odometer: 41,200 miles"
  })
}

test "two cars can't share a plate, however it's written" with scenarios {
  play(() => {
    clerk = signed_in("admin")
    _ = clerk.send(Server.cars.add(golf()))
    expect clerk.send(Server.cars.add(CarDetails { ..golf(), plate: "ab-12cde" })) fails e
      and e.message == "Golf already has that plate."
  })
}

test "a log starts this month or in the past year" {
  now = march.first_day().start_of_day()
  check_first_month(march, now)
  check_first_month(YearMonth { year: 2026, month: 3 }, now)
  expect check_first_month(YearMonth { year: 2026, month: 2 }, now) fails _
  expect check_first_month(YearMonth { year: 2027, month: 4 }, now) fails _
}
