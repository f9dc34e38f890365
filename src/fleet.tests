import calls { Seen }
import test_tabs { css }
import server/scenarios
import ./main { play }
import ./review
import ./testing/actions { logged }
import ./testing/dates { february, march }
import ./testing/office { Office, open_office }
import ./testing/samples { drive, polo }

test "the first screen sums up each car, and reminds only the drivers concerned"
    with scenarios, test_tabs {
  play(() => {
    Office { clerk, ann, bo, car } = open_office()
    other_car = clerk.send(Server.cars.add(polo()))
    _ = logged(ann, car, drive(1010, 1040))
    _ = logged(bo, car, drive(1037, 1060))
    _ = logged(bo, car, drive(1060, 1100, on: march.first_day()))
    clerk.send(
      Server.review.return_trip(Seen.of(logged(ann, other_car, drive(1000, 1900))), "Typo?")
    )

    tab = ann.open_tab("/")
    expect tab.texts(css(".odometer")) == ["0 0 1 1 0 0", "0 0 1 0 0 0"]
    expect tab.texts(css(".open-months li")) == [
      "March 2027 Unbroken",
      "February 2027 10 mi unclaimed 3 mi twice",
      "March 2027 No trips",
      "February 2027 No trips",
    ]
    expect tab.attribute(css(".strip .overlap"), "style") == "inset-inline-start: 37%; width: 3%;"
    expect tab.texts(css(".reminders strong")) == [
      "Your trip on Feb 10 was returned",
      "Golf: 10 miles unclaimed",
      "Golf: 3 miles logged twice",
    ]
    expect bo.open_tab("/").texts(css(".reminders strong")) == ["Golf: 3 miles logged twice"]
    expect not clerk.open_tab("/").is_visible("For you to check")

    tab.click("Log a trip in Polo")
    tab.type("Start reading", "1000")
    tab.type("End reading", "1020")
    tab.click("Log the trip")
    expect tab.address() == "/cars/{other_car}/2027-03"
      and tab.is_visible("Ann · 20 miles, business")
  })
}

test "a car opens at its latest month that has any miles" with scenarios {
  play(() => {
    Office { ann, car, .. } = open_office()
    expect ann.send(Server.fleet.overview())[0].month == march
    _ = logged(ann, car, drive(1000, 1040))
    expect ann.send(Server.fleet.overview())[0].month == february
  })
}

test "a returned trip stands for just the gaps that it shares miles with, on whichever sheet"
    with scenarios, test_tabs {
  play(() => {
    Office { clerk, ann, car, .. } = open_office()
    _ = logged(ann, car, drive(1000, 1020))
    for start in [1030, 1050] {
      _ = logged(ann, car, drive(start, start + 10, on: march.first_day()))
    }

    // The first is listed only on February's sheet, and the others share no mile with a gap.
    for (car_id, start, end) in [
      (copy car, 1010, 1025),
      (copy car, 1030, 1040),
      (clerk.send(Server.cars.add(polo())), 1040, 1050),
    ] {
      clerk.send(Server.review.return_trip(Seen.of(logged(ann, car_id, drive(start, end))), "No"))
    }

    expect ann.open_tab("/").texts(css(".reminders strong"))[3..] == ["Golf: 10 miles unclaimed"]
    expect ann.open_tab("/cars/{car}/2027-03").texts(css("li.gap .detail")) == [
      "Between your trip on Feb 10 and your trip on Mar 1",
      "Shares miles with your trip on Feb 10, from 1,010 to 1,025, which was returned",
      "Between your trip on Mar 1 and your trip on Mar 1",
    ]
  })
}
