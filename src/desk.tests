import calls { Edit, Seen }
import test_tabs { css }
import server/scenarios { wait }
import ./cars { polo }
import ./main { play }
import ./office { Office, current, drive, logged, open_office }
import ./review
import ./trips

test "the clerk accepts several trips at once, and sees which months can close"
    with scenarios, test_tabs {
  play(() => {
    Office { clerk, ann, bo, car } = open_office()
    _ = logged(ann, car, drive(1000, 1040))
    _ = logged(bo, clerk.send(Server.cars.add(polo())), drive(1010, 1025, :private, note: "Shops"))
    tab = clerk.open_tab("/review")
    expect tab.is_visible("2 trips and 0 requests waiting, and 2 months to close.")
    expect tab.texts(css("tbody tr"))[1]
      == "Bo Feb 10, 2027 Polo 1,010 to 1,025 15 Private Shops Accept"
    tab.click(css("thead input"))
    tab.click("Accept selected")
    expect tab.is_visible("No trips are waiting.")
    expect tab.texts(css(".list small")) == ["Ready to close", "1 gap to claim or write off"]
  })
}

test "overlapping trips are marked, and a batch that has both accepts neither"
    with scenarios, test_tabs {
  play(() => {
    Office { clerk, ann, bo, car } = open_office()
    all = [
      logged(ann, car, drive(1000, 1040)),
      logged(bo, car, drive(1030, 1050)),
      logged(bo, car, drive(1050, 1060)),
    ]
    expect clerk.send(Server.review.accept_all(Seen.of(all))) fails e and e.kind is :invalid
    expect clerk.send(Server.desk.to_do()).trips.map(trip => trip.overlaps) == [true, true, false]
    expect clerk.open_tab("/review").texts(css("tbody .badge")) == ["Overlaps", "Overlaps"]
  })
}

test "a trip that changes after it's ticked isn't accepted" with scenarios, test_tabs {
  play(() => {
    Office { clerk, ann, car, .. } = open_office()
    trip = logged(ann, car, drive(1000, 1040))
    tab = clerk.open_tab("/review")
    tab.click(css("thead input"))
    _ = ann.send(Server.trips.correct(trip.id, Edit.of(trip.details, drive(1000, 1400))))
    wait(15s)
    tab.click("Accept selected")
    expect tab.screen().contains("changed") and current(ann, trip.id).status is :waiting
  })
}
