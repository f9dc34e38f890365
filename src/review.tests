import calls { Edit }
import sim
import tasks
import test_tabs { css }
import server/saved_state
import server/scenarios { becomes_true, wait }
import ./main { play }
import ./roles { Role }
import ./trips
import ./testing/accounts { invited }
import ./testing/actions { current, logged }
import ./testing/dates { march }
import ./testing/office { Office, open_office }
import ./testing/results { outline }
import ./testing/samples { backlog, drive }

test "an accepted trip can't be changed until the clerk returns it" with scenarios {
  play(() => {
    Office { clerk, ann, car, .. } = open_office()
    trip = logged(ann, car, drive(1000, 1040))
    correcting = Server.trips.correct(trip.id, Edit.of(trip.details, drive(1000, 1090)))
    clerk.send(Server.review.accept(Seen.of(trip)))
    expect ann.send(correcting) fails e and e.message.contains("has been accepted")
    expect ann.send(Server.trips.delete(Seen.of(current(ann, trip.id)))) fails e
      and e.kind is :forbidden

    clerk.send(Server.review.return_trip(Seen.of(current(ann, trip.id)), "Too short"))
    expect clerk.send(Server.review.accept(Seen.of(current(ann, trip.id)))) fails e
      and e.kind is :invalid
    _ = ann.send(correcting)
    line = ann.send(Server.trips.mine())[0]
    expect line.version.status is :waiting and line.return_reason is none and line.clerk is none
  })
}

test "a trip isn't accepted or returned if it has changed since the clerk saw it" with scenarios {
  play(() => {
    Office { clerk, ann, car, .. } = open_office()
    seen = logged(ann, car, drive(1000, 1040, :private))
    _ = ann.send(Server.trips.correct(seen.id, Edit.of(seen.details, drive(1000, 1040, :business))))
    expect clerk.send(Server.review.accept(Seen.of(seen))) fails e and e.code == "changed_elsewhere"
    expect clerk.send(Server.review.return_trip(Seen.of(seen), "No")) fails e
      and e.code == "changed_elsewhere"
  })
}

test "two clerks can't accept overlapping trips, even at the same moment" with scenarios {
  play(() => {
    Office { clerk, ann, bo, car } = open_office()
    clerks = [clerk, invited("Di", :clerk).0]
    both = [logged(ann, car, drive(1000, 1040)), logged(bo, car, drive(1039, 1060))]
    replies = simulate(only: [], () => {
      tasks.map_index(2, i => clerks[i].post_call(Server.review.accept(Seen.of(both[i]))))
    })

    expect replies.count(reply => reply.status() == 200) == 1
    expect replies.count(reply => reply.contains("A mile can't be counted twice")) == 1
  })
}

test "a returned claim frees its miles, and can't take them back from someone else" with scenarios {
  play(() => {
    Office { clerk, ann, bo, car } = open_office()
    _ = logged(bo, car, drive(1040, 1060))
    id = ann.send(Server.trips.claim_gap(car, drive(1000, 1040)))
    clerk.send(Server.review.return_trip(Seen.of(current(ann, id)), "You were away"))
    expect outline(bo, car) == ["1000-1040 gap -/Bo", "1040-1060 Bo"]

    _ = bo.send(Server.trips.claim_gap(car, drive(1000, 1040)))
    expect ann.send(Server.trips.correct(id, Edit.of(drive(1000, 1040), drive(1000, 1040)))) fails e
      and e.message.contains("already belong to Bo's trip")
  })
}

// ## A backlog
// Changes are made one at a time, so a slow one holds up every driver.

// Makes a change as the server would, with its rules.
fn change_as_clerk<E>(before: State, change: fn(edit State, edit Tx) fails E) {
  var after = copy before
  var tx = saved_state.fake_tx("clerk", march.first_day().start_of_day(), Role.clerk.rank())
  change(edit after, edit tx)
  saved_state.run_rules(before, after, edit tx)
  expect tx.broken_rule is none
}

test "a long backlog is accepted within a second" {
  set_time_limit(2m)
  tasks.isolated(limits: tasks.Limits { cpu: :total(1s) }, () => {
    change_as_clerk(backlog(3000), (db, tx) => accept_trips(edit db, tx, db.entries.all().keys()))
  })
}

test "a change to one trip costs no more in a long log than in a short one" {
  expect bytes_to_claim_and_accept(1000) < bytes_to_claim_and_accept(50) + 10_000
}

// Reading a row copies it, so the bytes stand for the work. A test also copies whole tables, so
// another car has the rest of the trips, which keeps the table the same size.
fn bytes_to_claim_and_accept(trip_count: Int) -> Int {
  var before = backlog(1000)
  before.names.insert("clerk", "Di")
  for i in trip_count..1000 {
    _ = before.entries.update("{i}", entry => { entry.car_id = "polo" })
  }

  (user, part, whole) = (backend.fake_user("clerk"), drive(748, 750), drive(745, 750))
  sim.bytes_allocated(() => change_as_clerk(before, (db, tx) => {
    id = trips.claim_gap(user, edit db, edit tx, "golf", part)
    _ = trips.correct(user, edit db, edit tx, id, Edit.of(part, whole))
    accept_trips(edit db, tx, [id])
  }))
}

// ## Through the page

test "the clerk returns a trip, its driver sends it again, and it's accepted"
    with scenarios, test_tabs {
  play(() => {
    Office { clerk, ann, bo, car } = open_office()
    _ = logged(ann, car, drive(1000, 1040, note: "Leeds"))
    address = "/cars/{car}/2027-02"
    desk = clerk.open_tab(address)
    expect desk.texts(css(".chain .detail")) == ["Feb 10 · Leeds"]
    desk.click("More for 1,000 to 1,040")
    desk.click("Return")
    desk.type("Reason", "Was this business?")
    desk.click("Return to Ann")

    (driver, colleague) = (ann.open_tab(address), bo.open_tab(address))
    expect driver.is_visible("Admin: “Was this business?”")
    expect colleague.count(css(".returned")) == 1 and not colleague.screen().contains("Was this")
    expect bo.open_tab("/cars/{car}/2027-03").count(css(".returned")) == 0
    driver.click("Correct 1,000 to 1,040")
    driver.click("Send to the clerk")
    expect not driver.is_visible("Accept 1,000 to 1,040")

    desk.reload()
    desk.click("Accept 1,000 to 1,040")
    expect becomes_true(15s, () => driver.texts(css(".chain .status")) == ["Accepted"])
    expect not driver.is_visible("More for 1,000 to 1,040")
  })
}

test "the keyboard can find who accepted a trip, and each driver's private miles"
    with scenarios, test_tabs {
  play(() => {
    Office { clerk, ann, bo, car } = open_office()
    clerk.send(Server.review.accept(Seen.of(logged(ann, car, drive(1000, 1040)))))
    _ = logged(ann, car, drive(1040, 1047, :private))
    tab = bo.open_tab("/cars/{car}/2027-02")
    var tips = List<Text>()
    for _ in 0..20 {
      tab.press("tab")
      wait(1s)
      tips += tab.texts(css("[role=tooltip]"))
    }

    expect tips.has("Accepted by Admin") and tips.has("40 business, 7 private")
  })
}
