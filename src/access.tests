import calls { Edit, Seen }
import server/access_test { Customer }
import server/request_search
import server/scenarios { TestClient, anonymous }
import server/two_worlds
import ./amendments { TakeoverDetails }
import ./cars { CarDetails }
import ./main { play }
import ./months { EndReading }
import ./people
import ./report
import ./review
import ./sheets
import ./statements
import ./trips
import ./testing/accounts { email_of, id_of, invited, joined, signed_in }
import ./testing/actions { closing_call, current, issuing, logged, set_rate, splitting, switching }
import ./testing/dates { february, january, march, november, october }
import ./testing/office { Office, open_office }
import ./testing/samples { drive, forgot, garage, golf }

// This finds each export by itself. It fails if a driver can see or change what's another's, apart
// from what's listed as shared, or can use what's only for clerks.
test "each route keeps users apart" with scenarios {
  set_time_limit(5m)
  access_test.run(play, set_up_users, [
    :shared("/_calls/reset/*"),
    :shared("/_calls/fleet/overview"),
    :shared("/_calls/sheets/*"),
    :shared_input("POST /_calls/trips/log", "car_id"),
    :shared_input("POST /_calls/trips/claim_gap", "car_id"),
    :shared_input("POST /_calls/amendments/take_over", "write_off_id"),
  ])
}

test "a driver can't do the clerk's work, even on their own trip" with scenarios {
  play(() => {
    Office { ann, car, .. } = open_office()
    trip = logged(ann, car, drive(1010, 1040))
    reading = Edit.of(EndReading { reading: none }, EndReading { reading: 1050 })
    replies = [
      ann.post_call(Server.review.accept(Seen.of(trip))),
      ann.post_call(Server.review.accept_all(Seen.of([trip]))),
      ann.post_call(Server.review.return_trip(Seen.of(trip), "No")),
      ann.post_call(Server.months.write_off(car, february, garage(1000, 1010))),
      ann.post_call(Server.months.set_end_reading(car, february, reading)),
      ann.post_call(closing_call(ann, car)),
    ]

    for reply in replies { expect reply.status() == 403 }
  })
}

// The first test lets a `:shared` route send anything. This one plays a scene twice, changing only
// a secret, and fails if any route then sends an outsider something different.
test "another driver can't tell what a trip's note says" with scenarios {
  set_time_limit(5m)
  two_worlds.run(play, worlds => {
    Office { ann, bo, car, .. } = open_office()
    _ = worlds.secretly_either(
      owner: ann,
      outsiders: [bo, anonymous()],
      () => ann.post_call(Server.trips.log(car, drive(1010, 1040, note: "Dentist"))),
      () => ann.post_call(Server.trips.log(car, drive(1010, 1040, note: "Lawyer"))),
    )
    _ = bo.send(Server.sheets.show(car, february))
    _ = bo.post_call(Server.trips.claim_gap(car, drive(1000, 1020)))
    _ = bo.send(Server.trips.claim_gap(car, drive(1000, 1010)))
  })
}

test "another driver can't tell why a trip was returned" with scenarios {
  set_time_limit(5m)
  two_worlds.run(play, worlds => {
    Office { clerk, ann, bo, car } = open_office()
    seen = Seen.of(logged(ann, car, drive(1010, 1040)))
    _ = worlds.secretly_either(
      owner: ann,
      outsiders: [bo, anonymous()],
      () => clerk.post_call(Server.review.return_trip(seen, "You were ill")),
      () => clerk.post_call(Server.review.return_trip(seen, "A typo")),
    )
    _ = bo.send(Server.sheets.show(car, february))
    _ = bo.send(Server.trips.claim_gap(car, drive(1000, 1010)))
  })
}

test "another driver can't tell why an amendment was asked for, or why it was declined"
    with scenarios {
  set_time_limit(5m)
  two_worlds.run(play, worlds => {
    Office { clerk, ann, bo, car } = open_office()
    clerk.send(Server.review.accept(Seen.of(logged(bo, car, drive(1010, 1040)))))
    write_off = clerk.send(Server.months.write_off(car, february, garage(1000, 1010)))
    clerk.send(closing_call(clerk, car))
    first = ann.send(Server.amendments.take_over(write_off, forgot(1000, 1002)))
    _ = worlds.secretly_either(
      owner: ann,
      outsiders: [bo, anonymous()],
      () => ask_and_decline(ann, clerk, write_off, first, "Dentist"),
      () => ask_and_decline(ann, clerk, write_off, first, "Lawyer"),
    )
    _ = bo.send(Server.sheets.show(car, february))
    _ = bo.post_call(Server.amendments.take_over(write_off, forgot(1000, 1010)))
    _ = bo.send(Server.amendments.take_over(write_off, forgot(1000, 1002)))
    _ = bo.send(Server.trips.claim_gap(car, drive(1040, 1050, on: march.first_day())))
  })
}

fn ask_and_decline(
  driver: TestClient,
  clerk: TestClient,
  write_off: Str,
  earlier: Str,
  reason: Str,
) -> scenarios.Reply {
  clerk.send(Server.review.decline(earlier, reason))
  details = TakeoverDetails { ..forgot(1002, 1004), reason }
  driver.post_call(Server.amendments.take_over(write_off, details))
}

test "no request breaks a rule or panics" (seed: request_search.Seed) with scenarios {
  set_time_limit(10m)
  request_search.run(play, seed, set_up_users)
}

test "only a clerk can tell what a driver's email address is" with scenarios {
  set_time_limit(5m)
  two_worlds.run(play, worlds => {
    (admin, (bo, _)) = (signed_in("admin"), invited("bo"))
    car = admin.send(Server.cars.add(golf()))
    _ = worlds.secretly_either(
      owner: admin,
      outsiders: [bo, anonymous()],
      () => admin.post_call(Server.people.invite("Ann", "ann@example.com", :driver)),
      () => admin.post_call(Server.people.invite("Ann", "amy@example.com", :driver)),
    )
    _ = logged(bo, car, drive(1010, 1020))
    _ = bo.send(Server.trips.claim_gap(car, drive(1000, 1010)))
    _ = bo.post_call(Server.cars.update(car, Edit.of(golf(), golf())))
    _ = bo.post_call(closing_call(bo, car))
    _ = bo.post_call(Server.statements.issue(january, Seen.of("")))
  })
}

// List what a lower role may use after `except`, so that a route that's added later is refused too.
const only_for_admins = """
  /_calls/people/* except /_calls/people/list /_calls/people/invite /_calls/people/withdraw
  /_calls/people/set_disabled /_calls/people/rename
  """

// This is called for each of two users, on one server. If the test can't make an export work, it
// prints a line to add here, and a release waits for that.
fn set_up_users(name: Str) -> Customer {
  (user, signed_out, admin) = (joined(name), joined("old-{name}"), signed_in("admin"))
  expect signed_out.post("/_calls/sign_out", "").status() == 204
  ((clerk, _), (leaver, leaver_id)) =
    (invited("clerk-{name}", :clerk), invited("left-{name}", :clerk))
  car = admin.send(Server.cars.add(CarDetails { ..golf(), plate: name }))
  trip = logged(user, car, drive(1000, 1040, note: "To see {name}"))
  _ = user.send(
    Server.trips.correct(trip.id, Edit.of(trip.details, drive(1000, 1050, note: "For {name}")))
  )
  _ = user.send(splitting(current(user, trip.id), 1020))
  _ = logged(leaver, car, drive(1100, 1140))
  _ = user.send(Server.trips.claim_gap(car, drive(1050, 1060)))
  admin.send(Server.review.return_trip(Seen.of(logged(user, car, drive(1070, 1080))), "Ask {name}"))
  close_a_month(admin, user, name)
  issue_a_statement(admin, name)
  admin.send(Server.people.invite("new-{name}", email_of("new-{name}"), :driver))
  admin.send(Server.people.withdraw(id_of(admin, "new-{name}")))

  // This keeps the name, so that it works again when it's replayed.
  _ = admin.send(Server.people.rename(leaver_id, Edit.of("left-{name}", "left-{name}")))
  Customer {
    people: [user],
    staff: [copy admin, copy clerk],  // They may see every user's data.
    staff_only: [
      "/_calls/people/*", "/_calls/cars/*", "/_calls/review/*", "/_calls/months/*",
      "/_calls/closing/*", "/_calls/desk/*", "/_calls/report/*", "/downloads/*",
      "/_calls/account/rename", "/_calls/rates/*", "/_calls/statements/show",
      "/_calls/statements/issue",
    ],
    refused: [(signed_out, "/_calls/account/me"), (clerk, only_for_admins)],
    leavers: [(leaver, admin.new_call(Server.people.set_disabled(leaver_id, true)))],
  }
}

fn close_a_month(clerk: TestClient, driver: TestClient, name: Str) {
  van = clerk.send(Server.cars.add(CarDetails { ..golf(), plate: "V {name}" }))
  clerk.send(Server.review.accept(Seen.of(logged(driver, van, drive(1005, 1010)))))
  clerk.send(Server.review.accept_all(Seen.of([logged(driver, van, drive(1010, 1020))])))
  write_off = clerk.send(Server.months.write_off(van, february, garage(1000, 1005)))
  clerk.send(closing_call(clerk, van))
  set_rate(clerk, van, february, 10)
  ids = [1000, 1001, 1002, 1003].map(start => {
    details = TakeoverDetails { ..forgot(start, start + 1), reason: "It was {name}" }
    driver.send(Server.amendments.take_over(write_off, details))
  })

  clerk.send(Server.review.approve(ids[0]))
  clerk.send(Server.review.decline(ids[1], "It wasn't {name}"))
  driver.send(Server.amendments.withdraw(ids[2]))
  _ = driver.send(switching(ids[0], :business))
  _ = clerk.send(Server.report.show(february))
}

// Both users have to get one, and the other's open cars would hold it up. So it's for a month
// between an old car's log and theirs, and statements.tests has who sees which line.
fn issue_a_statement(clerk: TestClient, name: Str) {
  gone = CarDetails { ..golf(), plate: "O {name}", first_month: october, last_month: october }
  _ = clerk.send(Server.cars.add(gone))
  shown = clerk.send(Server.statements.show(november))
  month = if shown.stage is :issued(_) { shown.months[0] } else { november }
  clerk.send(issuing(clerk, month))
  expect clerk.get("/downloads/statements/{month}").status() == 200
}
