import calls { Edit, Seen }
import test_tabs { BrowserTab, css, open_blank_tab }
import server/scenarios { wait }
import ./cars { CarDetails }
import ./main { play }
import ./review
import ./trips
import ./testing/accounts { sign_in_by_form, signed_in }
import ./testing/actions { current, logged }
import ./testing/dates { october }
import ./testing/office { Office, october_office, open_office }
import ./testing/samples { drive, polo }

test "the clerk accepts several trips at once, and sees which months can close"
    with scenarios, test_tabs {
  play(() => {
    Office { clerk, ann, bo, car } = open_office()
    _ = logged(ann, car, drive(1000, 1040))
    _ = logged(bo, clerk.send(Server.cars.add(polo())), drive(1010, 1025, :private, note: "Shops"))
    tab = clerk.open_tab("/review")
    expect tab.is_visible("2 trips and 0 requests waiting, and 2 months to close.")
    expect tab.texts(css("tbody tr"))[1]
      == "Bo Feb 10, 2027 Polo 1,010 to 1,025 15 Private Shops Accept"
    tab.click(css("thead input"))
    tab.click("Accept selected")
    expect tab.is_visible("No trips are waiting.")
    expect tab.texts(css(".list small")) == ["Ready to close", "1 gap to claim or write off"]
  })
}

test "overlapping trips are marked, and a batch that has both accepts neither"
    with scenarios, test_tabs {
  play(() => {
    Office { clerk, ann, bo, car } = open_office()
    all = [
      logged(ann, car, drive(1000, 1040)),
      logged(bo, car, drive(1030, 1050)),
      logged(bo, car, drive(1050, 1060)),
    ]
    expect clerk.send(Server.review.accept_all(Seen.of(all))) fails e and e.kind is :invalid
    expect clerk.send(Server.desk.to_do()).trips.map(trip => trip.overlaps) == [true, true, false]
    expect clerk.open_tab("/review").texts(css("tbody .badge")) == ["Overlaps", "Overlaps"]
  })
}

test "a trip that changes after it's ticked isn't accepted" with scenarios, test_tabs {
  play(() => {
    Office { clerk, ann, car, .. } = open_office()
    trip = logged(ann, car, drive(1000, 1040))
    tab = clerk.open_tab("/review")
    tab.click(css("thead input"))
    _ = ann.send(Server.trips.correct(trip.id, Edit.of(trip.details, drive(1000, 1400))))
    wait(15s)
    tab.click("Accept selected")
    expect tab.screen().contains("changed") and current(ann, trip.id).status is :waiting
  })
}

// Searches a table of trips, and returns the readings of those that it lists.
fn found(tab: BrowserTab, search: Str) -> List<Text> {
  tab.type("Search", search)
  wait(1s)
  tab.texts(css("tbody .readings"))
}

test "either of a trip's readings finds it, and they sort as numbers" with scenarios, test_tabs {
  is_review = each(true, false)
  play(() => {
    Office { clerk, ann, car, .. } = october_office()
    for (start, end) in [(1300, 1400), (10_000, 10_050), (1200, 1300)] {
      _ = logged(ann, car, drive(start, end, on: october.first_day()))
    }

    tab = if is_review { clerk.open_tab("/review") } else { ann.open_tab("/trips") }
    in_order: List<Text> = ["1,200 to 1,300", "1,300 to 1,400", "10,000 to 10,050"]
    tab.click("Readings")
    expect found(tab, "") == in_order
    for search in ["1,300", "1300"] { expect found(tab, search) == in_order[..2] }
    for search in ["1,400", "1400"] { expect found(tab, search) == in_order[1..2] }
  })
}

// This takes the figures from the screen, so it also covers a column that's added later.
test "each figure in a trip's row finds it, with or without commas" with scenarios, test_tabs {
  set_time_limit(5m)
  language = each("en-US", "de-DE")
  play(() => {
    clerk = signed_in("admin")
    car = clerk.send(Server.cars.add(CarDetails { ..polo(), first_reading: 0 }))
    trips = [(0, 7), (35, 846), (4519, 68_354), (135_790, 999_999)]
    for (start, end) in trips { _ = logged(clerk, car, drive(start, end)) }
    tab = open_blank_tab()
    tab.set_language(language)
    tab.visit("/")
    sign_in_by_form(tab, "admin", "a-password")
    for address in ["/review", "/trips"] {
      tab.visit(address)
      (listed, rows) = (found(tab, ""), tab.texts(css("tbody tr")))
      expect listed.size == trips.size
      for i, readings in listed {
        for word in rows[i].words() {
          digits = word.replace(",", "")
          if digits.to_int() is none or word.ends_with(",") { continue }
          expect found(tab, word).has(readings) and found(tab, digits).has(readings)
        }
      }
    }
  })
}
