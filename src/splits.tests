// Splitting a trip in two.
import calls { Edit, Seen }
import tasks
import test_tabs { BrowserTab, css }
import server/scenarios { TestClient, wait }
import ../share/trip { Split, TripDetails, Usage }
import ./main { play }
import ./review
import ./sheets
import ./trips
import ./testing/actions {
  closing_call, current, issued, log_many, logged, read_odometer, splitting,
}
import ./testing/dates { november, october }
import ./testing/office { Office, day_out }
import ./testing/results { outline }
import ./testing/samples { leeds }

// Returns a driver's trips, in the odometer's order.
fn trips_of(driver: TestClient) -> List<TripDetails> {
  driver.send(Server.trips.mine()).map(line => line.version.details).sorted_by(trip => trip.start)
}

const out_of_range =
  "The trip runs from 1,000 to 1,120, so enter a whole number from 1,001 to 1,119."

test "a trip becomes two that keep its date and note, and each then goes its own way"
    with scenarios {
  play(() => {
    (Office { clerk, ann, bo, car }, trip) = day_out()
    second = ann.send(splitting(trip, 1100))
    expect trips_of(ann) == [leeds(1000, 1100), leeds(1100, 1120, :private)]
    expect outline(ann, car, october) == ["1000-1100 Ann", "1100-1120 Ann"]
    for row in bo.send(Server.sheets.show(car, october)).rows {
      expect row.content is :trip(line) and line.version.details.note == "" and not line.is_claim
    }

    // The clerk can't accept the whole trip any more.
    expect clerk.send(Server.review.accept(Seen.of(trip))) fails e and e.code == "changed_elsewhere"
    clerk.send(Server.review.return_trip(Seen.of(current(ann, second)), "Really?"))
    expect current(ann, trip.id).status is :waiting
    ann.send(Server.trips.delete(Seen.of(current(ann, trip.id))))
    expect trips_of(ann) == [leeds(1100, 1120, :private)]
  })
}

test "a trip is only split strictly between its readings, and one mile isn't" with scenarios {
  play(() => {
    (Office { ann, .. }, trip) = day_out()
    for at in [Int.min_value(), -1, 999, 1000, 1120, 1121, 1_000_000, Int.max_value()] {
      expect ann.send(splitting(trip, at)) fails e and e.message == out_of_range
    }

    expect trips_of(ann) == [leeds(1000, 1120)]
    second = ann.send(splitting(trip, 1001, :business, :business))
    _ = ann.send(splitting(current(ann, second), 1119, :private, :business))
    expect trips_of(ann) == [leeds(1000, 1001), leeds(1001, 1119, :private), leeds(1119, 1120)]
    expect ann.send(splitting(current(ann, trip.id), 1001)) fails e
      and e.message == "A trip of one mile can't be split."
  })
}

test "only its driver splits a trip, and only while it waits" with scenarios {
  play(() => {
    (Office { clerk, ann, bo, .. }, trip) = day_out()
    for other in [copy bo, copy clerk] {
      expect other.send(splitting(trip, 1100)) fails e
        and e.message == "Only its driver can change a trip."
    }

    clerk.send(Server.review.accept(Seen.of(trip)))
    expect ann.send(splitting(current(ann, trip.id), 1100)) fails e
      and e.message.contains("has been accepted")
    clerk.send(Server.review.return_trip(Seen.of(current(ann, trip.id)), "All business?"))
    expect ann.send(splitting(current(ann, trip.id), 1100)) fails e
      and e.message == "That trip was returned. Send it again before splitting it."
    expect trips_of(ann) == [leeds(1000, 1120)]

    _ = ann.send(Server.trips.correct(trip.id, Edit.of(trip.details, trip.details)))
    _ = ann.send(splitting(current(ann, trip.id), 1100))
    expect trips_of(ann) == [leeds(1000, 1100), leeds(1100, 1120, :private)]
  })
}

test "of two splits that are sent at once, one is saved" with scenarios {
  play(() => {
    (Office { ann, .. }, trip) = day_out()
    readings = [1050, 1100]
    replies = simulate(only: [], () => {
      tasks.map_index(2, i => ann.post_call(splitting(trip, readings[i])))
    })

    expect replies.count(reply => reply.contains("changed_elsewhere")) == 1
    at = readings[
      replies.find_where(reply => reply.status() == 200) else panic("neither was saved")
    ]
    expect trips_of(ann) == [leeds(1000, at), leeds(at, 1120, :private)]
  })
}

test "a trip that's split as the clerk accepts it is one or the other" with scenarios {
  play(() => {
    (Office { clerk, ann, .. }, trip) = day_out()
    replies = simulate(only: [], () => {
      tasks.map_index(2, i => match i {
        0 => ann.post_call(splitting(trip, 1100))
        else => clerk.post_call(Server.review.accept(Seen.of(trip)))
      })
    })

    expect replies.count(reply => reply.status() < 300) == 1
    statuses = ann.send(Server.trips.mine()).map(line => line.version.status)
    expect statuses == if replies[0].status() == 200 { [:waiting, :waiting] } else { [:accepted] }
  })
}

test "a split is refused if anything in the trip has changed" with scenarios {
  changed = each(
    leeds(1000, 1110),
    leeds(1000, 1120, :private),
    TripDetails { ..leeds(1000, 1120), note: "York" },
    TripDetails { ..leeds(1000, 1120), date: october.last_day() },
  )

  play(() => {
    (Office { ann, .. }, trip) = day_out()
    _ = ann.send(Server.trips.correct(trip.id, Edit.of(trip.details, changed)))
    expect ann.send(splitting(trip, 1100)) fails e and e.code == "changed_elsewhere"
    expect trips_of(ann) == [changed]
  })
}

test "both parts are saved or neither is, even if the server crashes or its disk fails"
    with scenarios {
  play(() => {
    (Office { ann, .. }, trip) = day_out()
    same_call = ann.with_header("idempotency-key", "k1")
    both: List<TripDetails> = [leeds(1000, 1100), leeds(1100, 1120, :private)]
    _ = simulate(() => same_call.post_call(splitting(trip, 1100)))
    expect trips_of(ann) == both or trips_of(ann) == [trip.details]
    _ = same_call.send(splitting(trip, 1100))
    expect trips_of(ann) == both
  })
}

test "a split at the month-end reading puts a later month's miles on its own sheet" with scenarios {
  play(() => {
    (Office { clerk, ann, car, .. }, trip) = day_out()
    later = TripDetails { ..trip.details, date: november.first_day() }
    _ = ann.send(Server.trips.correct(trip.id, Edit.of(trip.details, later)))
    read_odometer(clerk, car, october, 1080)
    expect outline(ann, car, october) == ["1000-1120 Ann"]
    expect ann.send(Server.sheets.show(car, october)).last == 1120

    _ = ann.send(splitting(current(ann, trip.id), 1080))
    expect outline(ann, car, october) == ["1000-1080 Ann"]
    expect ann.send(Server.sheets.show(car, october)).last == 1080
    expect outline(ann, car, november) == ["1080-1120 Ann"]
  })
}

test "a claim can be split though a trip has been logged over it, and both parts stay claims"
    with scenarios {
  play(() => {
    (Office { ann, bo, car, .. }, _) = day_out()
    first = bo.send(Server.trips.claim_gap(car, leeds(1120, 1160)))
    _ = logged(ann, car, leeds(1130, 1170))
    second = bo.send(splitting(current(bo, first), 1140, :business, :business))
    expect trips_of(bo) == [leeds(1120, 1140), leeds(1140, 1160)]
    expect bo.send(Server.trips.mine()).all(line => line.is_claim)
    expect bo.send(
      Server.trips.correct(second, Edit.of(leeds(1140, 1160), leeds(1140, 1161)))
    ) fails e and e.message.contains("Ann's trip")
  })
}

test "a split can make a driver's 500th waiting trip, but no more, even with two at once"
    with scenarios {
  set_time_limit(5m)
  play(() => {
    (Office { ann, car, .. }, trip) = day_out()
    long = [trip, logged(ann, car, leeds(1120, 1200))]
    log_many(ann, car, 497)
    replies = simulate(only: [], () => {
      tasks.map_index(2, i => ann.post_call(splitting(long[i], long[i].details.start + 10)))
    })

    expect replies.count(reply => reply.status() == 200) == 1
    expect replies.count(reply => reply.contains("the limit of 500 waiting trips")) == 1
    hers = trips_of(ann)
    expect hers.size == 500 and hers.sum(it => it.end - it.start) == 200 + 497
  })
}

// ## Through the page

fn open_form(tab: BrowserTab, readings: Str = "1,000 to 1,120") {
  tab.click("More for {readings}")
  tab.click("Split")
}

// `part` is 1 or 2.
fn choice(part: Int, usage: Usage) -> Text {
  css(".part:nth-of-type({part + 1}) input[value={usage.name}]")
}

// Returns what a trip's menu offers.
fn offered(tab: BrowserTab, readings: Str = "1,000 to 1,120") -> List<Text> {
  if not tab.is_visible("More for {readings}") { return [] }
  tab.click("More for {readings}")
  items = tab.texts(test_tabs.role(:menuitem))
  tab.press("escape")
  items
}

test "a driver splits a day out on its sheet, and is charged for just the private part"
    with scenarios, test_tabs {
  play(() => {
    (Office { clerk, ann, car, .. }, _) = day_out()
    tab = ann.open_tab("/cars/{car}/2026-10")
    open_form(tab)
    expect tab.is_checked(choice(1, :business)) and tab.is_checked(choice(2, :business))
    tab.type("Reading to split at", "1,100")
    tab.click(choice(2, :private))
    expect tab.texts(css(".fit")) == ["100 miles 1,000 to 1,100", "20 miles 1,100 to 1,120"]
    tab.click("Split the trip")
    expect tab.count(css("dialog[open]")) == 0
    expect tab.texts(css(".chain .words"))
      == ["Ann · 100 miles, business Oct 5 · Leeds", "Ann · 20 miles, private Oct 5 · Leeds"]
    expect tab.texts(css(".chain .status")) == ["Waiting", "Waiting"]

    desk = clerk.open_tab("/review")
    desk.click("Accept 1,000 to 1,100")
    desk.click("Accept 1,100 to 1,120")
    clerk.send(closing_call(clerk, car, october))
    expect issued(clerk, october) == ["Ann 20 300 0 300"]
  })
}

test "the form gives the range for any reading that won't do" with scenarios, test_tabs {
  typed = each("999", "1,000", "1,120", "1,121", "1,050.5", "", "halfway", "-5", "1000000")
  play(() => {
    (Office { ann, .. }, _) = day_out()
    tab = ann.open_tab("/trips")
    open_form(tab)
    tab.type("Reading to split at", typed)
    expect tab.count(css(".fit strong")) == 0
    tab.click("Split the trip")
    expect tab.texts(css(".field-error")) == [out_of_range]
    expect trips_of(ann) == [leeds(1000, 1120)]

    tab.type("Reading to split at", "1050")
    tab.click("Split the trip")
    expect trips_of(ann) == [leeds(1000, 1050), leeds(1050, 1120)]
  })
}

test "a part can be split again under My trips, unless it's a single mile"
    with scenarios, test_tabs {
  play(() => {
    (Office { ann, .. }, _) = day_out()
    tab = ann.open_tab("/trips")
    open_form(tab)
    tab.type("Reading to split at", "1001")
    tab.click("Split the trip")
    open_form(tab, "1,001 to 1,120")
    tab.type("Reading to split at", "1119")
    tab.click(choice(1, :private))
    tab.click("Split the trip")
    expect tab.texts(css("tbody tr")) == [
      "Oct 5, 2026 Golf 1,119 to 1,120 1 Business Leeds Waiting",
      "Oct 5, 2026 Golf 1,001 to 1,119 118 Private Leeds Waiting",
      "Oct 5, 2026 Golf 1,000 to 1,001 1 Business Leeds Waiting",
    ]
    expect tab.texts(css(".stats dd")) == ["2", "118", "3"]
    expect offered(tab, "1,000 to 1,001") == ["Correct", "Delete"]
    expect offered(tab, "1,001 to 1,119") == ["Correct", "Split", "Delete"]
    expect offered(tab, "1,119 to 1,120") == ["Correct", "Delete"]

    // The form starts afresh, with the use that the part has now.
    open_form(tab, "1,001 to 1,119")
    expect tab.value("Reading to split at") == ""
    expect tab.is_checked(choice(1, :private)) and tab.is_checked(choice(2, :private))
  })
}

test "Split is only offered to a waiting trip's driver" with scenarios, test_tabs {
  play(() => {
    (Office { clerk, ann, bo, car }, trip) = day_out()
    sheet = "/cars/{car}/2026-10"
    expect offered(bo.open_tab(sheet)).is_empty() and offered(clerk.open_tab(sheet)) == ["Return"]
    clerk.send(Server.review.accept(Seen.of(trip)))
    expect offered(ann.open_tab(sheet)).is_empty()
    clerk.send(Server.review.return_trip(Seen.of(current(ann, trip.id)), "All business?"))
    tab = ann.open_tab(sheet)
    expect offered(tab) == ["Correct", "Delete"]
    tab.click("Correct 1,000 to 1,120")
    tab.click("Send to the clerk")
    expect offered(tab) == ["Correct", "Split", "Delete"]
  })
}

test "a split from a second tab is refused, even where it would fit the first part"
    with scenarios, test_tabs {
  (saved, refused) = each((1050, 1100), (1100, 1050))
  play(() => {
    (Office { ann, .. }, _) = day_out()
    (quick, slow) = (ann.open_tab("/trips"), ann.open_tab("/trips"))
    for (tab, at) in [(quick, saved), (slow, refused)] {
      open_form(tab)
      tab.type("Reading to split at", "{at}")
    }

    slow.set_network(:late_request(2s))
    slow.click("Split the trip")
    quick.click("Split the trip")
    wait(15s)
    expect slow.has_text(css(".form-error"), "changed")
    expect trips_of(ann) == [leeds(1000, saved), leeds(saved, 1120)]
  })
}

test "an open form can't split a trip that has been corrected, whether or not its tab has heard"
    with scenarios, test_tabs {
  play(() => {
    (Office { ann, car, .. }, _) = day_out()
    (tab, other) = (ann.open_tab("/cars/{car}/2026-10"), ann.open_tab("/trips"))
    open_form(tab)
    tab.type("Reading to split at", "1100")
    other.click("More for 1,000 to 1,120")
    other.click("Correct")
    other.type("End reading", "1110")
    other.click("Send to the clerk")
    wait(each(0s, 15s, 1h))
    tab.click("Split the trip")
    expect tab.has_text(css(".form-error"), "changed")
    expect trips_of(ann) == [leeds(1000, 1110)]
  })
}

test "a trip is split once, whatever the network does" with scenarios, test_tabs {
  play(() => {
    (Office { ann, .. }, _) = day_out()
    tab = ann.open_tab("/trips")
    open_form(tab)
    tab.type("Reading to split at", "1100")
    tab.set_network(each(:lost_request(1), :lost_reply(1), :repeat(5s)))
    tab.click("Split the trip")
    wait(45s)
    expect trips_of(ann) == [leeds(1000, 1100), leeds(1100, 1120)]
    expect not tab.is_visible("Split the trip")
  })
}
