import tasks
import test_tabs { css }
import server/saved_state
import server/scenarios { kill, start, wait }
import ./cars
import ./main { play }
import ./review
import ./testing/actions { current, log_many, logged }
import ./testing/dates { january, march }
import ./testing/office { Office, open_office }
import ./testing/samples { backlog, drive, polo }

test "a driver logs a trip, corrects it and deletes it" with scenarios {
  play(() => {
    Office { ann, bo, car, .. } = open_office()
    trip = logged(ann, car, drive(1000, 1040, note: "Leeds"))
    expect trip.details == drive(1000, 1040, note: "Leeds") and trip.status is :waiting
    expect bo.send(Server.trips.mine()).is_empty()

    _ = ann.send(Server.trips.correct(trip.id, Edit.of(trip.details, drive(1000, 1045, :private))))
    expect current(ann, trip.id).details == drive(1000, 1045, :private)

    expect ann.send(Server.trips.delete(Seen.of(trip))) fails e and e.code == "changed_elsewhere"
    ann.send(Server.trips.delete(Seen.of(current(ann, trip.id))))
    expect ann.send(Server.trips.mine()).is_empty()
  })
}

test "neither another driver nor the clerk can correct or delete a trip" with scenarios {
  play(() => {
    Office { clerk, ann, bo, car } = open_office()
    trip = logged(ann, car, drive(1000, 1040))
    for other in [bo, clerk] {
      expect other.send(
        Server.trips.correct(trip.id, Edit.of(trip.details, drive(1000, 1090)))
      ) fails e and e.message == "Only its driver can change a trip."
      expect other.send(Server.trips.delete(Seen.of(trip))) fails e and e.kind is :forbidden
    }

    expect current(ann, trip.id) == trip
  })
}

test "a trip that can't be right is refused, with the reason" with scenarios {
  play(() => {
    Office { ann, car, .. } = open_office()
    mistakes = [
      (drive(1040, 1040), "The end reading has to be higher than the start."),
      (drive(1040, 1020), "The end reading has to be higher than the start."),
      (drive(999, 1020), "This car's log starts at 1,000."),
      (drive(1000, 1020, on: january.last_day()), "This car's log starts in February 2027."),
      (drive(1000, 1020, on: march.first_day().with_day(2)), "That day hasn't come yet."),
    ]

    for (details, reason) in mistakes {
      expect ann.send(Server.trips.log(car, details)) fails e and e.message == reason
    }

    expect ann.send(Server.trips.log("no car", drive(1000, 1020))) fails e and e.kind is :not_found
  })
}

test "a trip is logged once, even if it's sent again after a restart" with scenarios {
  play(() => {
    Office { ann, car, .. } = open_office()
    same_call = ann.with_header("idempotency-key", "k1")
    _ = same_call.send(Server.trips.log(car, drive(1000, 1040)))
    kill()
    start([])
    _ = same_call.send(Server.trips.log(car, drive(1000, 1040)))
    expect ann.send(Server.trips.mine()).size == 1
  })
}

// ## The limit on waiting trips

const at_the_limit =
  "You've reached the limit of 500 waiting trips. Ask a clerk to go through them."

test "nobody gets a 501st waiting trip, in any car, even by sending two at once" with scenarios {
  set_time_limit(5m)
  play(() => {
    Office { clerk, ann, bo, car } = open_office()
    both = [copy car, clerk.send(Server.cars.add(polo()))]
    log_many(ann, both[0], 300)
    log_many(ann, both[1], 199)
    replies = simulate(only: [], () => {
      tasks.map_index(2, i => ann.post_call(Server.trips.log(both[i], drive(3000, 3010))))
    })

    expect replies.count(reply => reply.status() == 200) == 1
    expect replies.count(reply => reply.contains(at_the_limit)) == 1
    hers = ann.send(Server.trips.mine())
    expect hers.size == 500

    claiming = Server.trips.claim_gap(car, drive(1000, 1010))
    expect ann.send(claiming) fails e and e.message == at_the_limit
    _ = bo.send(claiming)

    trip = hers[0].version
    _ = ann.send(Server.trips.correct(trip.id, Edit.of(trip.details, drive(3000, 3020))))
    ann.send(Server.trips.delete(Seen.of(current(ann, trip.id))))

    // That made room for one, and a claim fills it.
    _ = ann.send(Server.trips.claim_gap(car, drive(1010, 1020)))
    expect ann.send(Server.trips.log(car, drive(1020, 1030))) fails e and e.message == at_the_limit
  })
}

test "a returned trip doesn't count, and can't be sent again until there's room"
    with scenarios, test_tabs {
  set_time_limit(5m)
  play(() => {
    Office { clerk, ann, car, .. } = open_office()
    driver = if each(false, true) { copy clerk } else { ann }
    (first, second) =
      (logged(driver, car, drive(1000, 1010)), logged(driver, car, drive(1010, 1020)))
    log_many(driver, clerk.send(Server.cars.add(polo())), 498)
    clerk.send(Server.review.return_trip(Seen.of(first), "Which day?"))
    _ = logged(driver, car, drive(1020, 1030))

    tab = driver.open_tab("/cars/{car}/2027-02")
    tab.click("Correct 1,000 to 1,010")
    tab.click("Send to the clerk")
    expect tab.is_visible(at_the_limit)
    expect driver.send(Server.trips.returned()) is [line]
      and line.version.status is :returned
      and line.return_reason == "Which day?"

    clerk.send(Server.review.accept(Seen.of(second)))
    tab.click("Send to the clerk")
    expect current(driver, first.id).status is :waiting
  })
}

test "someone who already has over 500 waiting can correct and delete them, but gets no more" {
  var before = backlog(502)
  before.names.insert("ann", "Ann")
  var db = copy before, tx = saved_state.fake_tx("ann", march.first_day().start_of_day())
  ann = backend.fake_user("ann")
  _ = correct(ann, edit db, edit tx, "0", Edit.of(drive(0, 25), drive(0, 20)))
  second = TripVersion { id: "1", details: drive(30, 55), status: :waiting }
  delete(ann, edit db, edit tx, Seen.of(second))
  saved_state.run_rules(before, db, edit tx)
  expect tx.broken_rule is none and mine(ann, db).size == 501
  expect log(ann, edit db, edit tx, "golf", drive(20, 30)) fails calls.CallError(e)
    and e.message == at_the_limit
}

// ## Through the page

test "a driver logs, corrects and deletes a trip on the sheet" with scenarios, test_tabs {
  play(() => {
    Office { ann, bo, car, .. } = open_office()
    _ = logged(bo, car, drive(1000, 1040))
    tab = ann.open_tab("/cars/{car}/2027-02")
    expect not tab.is_visible("More for 1,000 to 1,040")
    tab.click("Log a trip")
    tab.click("I started there")
    tab.type("End reading", "1030")
    tab.click("Log the trip")
    expect tab.is_visible("The end reading has to be higher than the start.")
    tab.type("End reading", "1065")
    tab.click("Private")
    tab.click("Log the trip")
    expect tab.address() == "/cars/{car}/2027-03"
    expect tab.texts(css(".chain .title")) == ["Ann · 25 miles, private"]

    tab.click("More for 1,040 to 1,065")
    tab.click("Correct")
    expect tab.texts(css(".fit p")) == ["25 miles", "This joins up with the reading before it."]
    tab.type("Start reading", "1045")
    tab.click("Send to the clerk")
    expect tab.texts(css(".chain .title")) == ["5 miles unclaimed", "Ann · 20 miles, private"]

    tab.click("More for 1,045 to 1,065")
    tab.click("Delete")
    tab.click("Delete it")
    expect tab.is_visible("No miles have been logged for March 2027.")
  })
}

test "a driver who logs last month's miles today is shown their trip" with scenarios, test_tabs {
  play(() => {
    Office { ann, bo, car, .. } = open_office()
    _ = logged(bo, car, drive(1040, 1060))
    tab = ann.open_tab("/cars/{car}/2027-02")
    tab.click("Log a trip")
    tab.type("Start reading", "1000")
    tab.type("End reading", "1040")
    tab.click("Log the trip")
    expect tab.is_visible("Ann · 40 miles, business") and tab.is_visible("Dated in another month")
  })
}

test "each way to a trip's sheet leads to the trip, whatever its date and readings"
    with scenarios, test_tabs {
  (date, from) = (each("2027-02-20", "2027-03-01"), each(1000, 1050, 1060))
  play(() => {
    Office { clerk, ann, bo, car } = open_office()
    _ = logged(bo, car, drive(1040, 1060))
    tab = ann.open_tab("/")
    tab.click("Log a trip in Golf")
    tab.type("Start reading", "{from}")
    tab.type("End reading", "{from + 15}")
    tab.type("Date", date)
    tab.click("Log the trip")
    expect tab.is_visible("Ann · 15 miles, business")

    tab.click("My trips")
    tab.click(css("tbody a"))
    expect tab.is_visible("Ann · 15 miles, business")
    tab.back()
    expect tab.address() == "/trips"

    clerk.send(Server.review.return_trip(Seen.of(ann.send(Server.trips.mine())[0].version), "No"))
    tab.click(css("tbody a"))
    expect tab.count(css(".returned")) == 1
  })
}

test "the form warns of a gap, an overlap or a stray digit as it's typed"
    with scenarios, test_tabs {
  play(() => {
    Office { ann, bo, car, .. } = open_office()
    _ = logged(bo, car, drive(1000, 1040))
    _ = logged(bo, car, drive(10_600, 10_610))
    tab = ann.open_tab("/cars/{car}/2027-03")
    tab.click("Log a trip")
    cases = [
      ("1047", "1060", "13 miles", "This leaves 7 miles unclaimed before it."),
      ("1039", "1060", "21 miles", "This overlaps Bo's trip on Feb 10."),
      ("1040", "10600", "9,560 miles", "That's a very long trip. Check both readings."),
    ]

    for (from, to, miles, warning) in cases {
      tab.type("Start reading", from)
      tab.type("End reading", to)
      expect tab.texts(css(".fit p")) == [miles, warning]
    }
  })
}

test "a trip is logged once, whatever the network does" with scenarios, test_tabs {
  play(() => {
    Office { ann, car, .. } = open_office()
    tab = ann.open_tab("/cars/{car}/2027-03")
    tab.click("Log a trip")
    tab.type("Start reading", "1000")
    tab.type("End reading", "1030")
    tab.set_network(each(:lost_request(1), :lost_reply(1), :repeat(5s)))
    tab.click("Log the trip")
    wait(45s)
    expect ann.send(Server.trips.mine()).size == 1 and not tab.is_visible("Log the trip")
  })
}

test "a driver's totals have only their own trips, apart from returned ones"
    with scenarios, test_tabs {
  play(() => {
    Office { clerk, ann, bo, car } = open_office()
    clerk.send(Server.review.accept(Seen.of(logged(ann, car, drive(1000, 1040, note: "Leeds")))))
    _ = logged(bo, car, drive(1040, 1100))
    _ = logged(ann, car, drive(1100, 1107, :private))
    _ = logged(ann, car, drive(1107, 1120, on: march.first_day()))
    clerk.send(Server.review.return_trip(Seen.of(logged(ann, car, drive(1120, 1900))), "Typo?"))
    tab = ann.open_tab("/trips")
    expect tab.texts(css(".stats dd")) == ["53", "7", "2"]
    expect tab.texts(css("tbody tr")) == [
      "Mar 1, 2027 Golf 1,107 to 1,120 13 Business Waiting",
      "Feb 10, 2027 Golf 1,120 to 1,900 780 Business Returned Correct",
      "Feb 10, 2027 Golf 1,100 to 1,107 7 Private Waiting",
      "Feb 10, 2027 Golf 1,000 to 1,040 40 Business Leeds Accepted",
    ]

    tab.type("Search", "leeds")
    wait(1s)
    expect tab.texts(css(".stats dd")) == ["40", "0", "0"]
  })
}
