import calls { Edit, Seen }
import tasks
import test_tabs { BrowserTab, css }
import time { YearMonth }
import server/scenarios { TestClient, wait }
import ./desk
import ./main { play }
import ./review
import ./sheets
import ./testing/actions { accepted, closing_call, current, log_many, logged, switching }
import ./testing/dates { march, november, october }
import ./testing/office { Autumn, Office, closed_autumn, day_out, open_autumn }
import ./testing/samples { drive, forgot, leeds }
import ./trips

// Describes each amendment beneath a sheet in a few words.
fn beneath(reader: TestClient, car: Str, month: YearMonth = october) -> List<Text> {
  reader.send(Server.sheets.show(car, month)).amendments.map(line => {
    "{line.span.start}-{line.span.end} {line.driver} {line.usage.name} {line.outcome.name}"
  })
}

test "a takeover has to fit in one write-off, in a closed month" with scenarios {
  play(() => {
    pool = open_autumn()
    Autumn { ann, car, bos_private, write_off, .. } = pool
    only_closed = "Only a write-off in a closed month can be taken over."
    expect ann.send(Server.amendments.take_over(write_off, forgot(1133, 1173))) fails e
      and e.message == only_closed

    pool.close(car)
    for (id, details, reason) in [
      (write_off, forgot(1160, 1180), "The write-off only runs from 1,133 to 1,173."),
      (write_off, forgot(1160, 1174), "The write-off only runs from 1,133 to 1,173."),
      (write_off, forgot(1132, 1140), "The write-off only runs from 1,133 to 1,173."),
      (write_off, forgot(1140, 1140), "The end reading has to be higher than the start."),
      (bos_private, forgot(1100, 1133), only_closed),
    ] {
      expect ann.send(Server.amendments.take_over(id, details)) fails e and e.message == reason
    }

    expect beneath(ann, car).is_empty()
  })
}

test "two drivers share a write-off, and only its driver can withdraw a request" with scenarios {
  play(() => {
    Autumn { clerk, ann, bo, car, other_car, write_off, .. } = closed_autumn()
    id = ann.send(Server.amendments.take_over(write_off, forgot(1150, 1173, :business)))
    for driver in [ann, bo] {
      expect driver.send(Server.amendments.take_over(write_off, forgot(1133, 1151))) fails e
        and e.message == "Ann has already asked for 1,150 to 1,173."
    }

    _ = bo.send(Server.amendments.take_over(write_off, forgot(1133, 1150)))
    expect beneath(bo, car) == ["1133-1150 Bo private waiting", "1150-1173 Ann business waiting"]
    expect beneath(bo, car, november).is_empty() and beneath(bo, other_car).is_empty()

    for other in [bo, clerk] {
      expect other.send(Server.amendments.withdraw(id)) fails e and e.kind is :forbidden
    }

    ann.send(Server.amendments.withdraw(id))
    _ = bo.send(Server.amendments.take_over(write_off, forgot(1150, 1151)))
    expect beneath(ann, car) == ["1133-1150 Bo private waiting", "1150-1151 Bo private waiting"]
  })
}

test "of two drivers who ask for the same miles at once, one is saved" with scenarios {
  set_time_limit(5m)
  play(() => {
    Autumn { clerk, ann, bo, car, write_off, .. } = closed_autumn()
    (drivers, asking) = ([ann, bo], Server.amendments.take_over(write_off, forgot(1133, 1173)))
    replies = simulate(only: [], () => tasks.map_index(2, i => drivers[i].post_call(asking)))
    winner = replies.find_where(reply => reply.status() == 200) else panic("both were refused")
    expect replies[1 - winner].contains("has already asked")

    for (reader, may_read) in [
      (drivers[winner], true),
      (clerk, true),
      (drivers[1 - winner], false),
    ] {
      expect reader.send(Server.sheets.show(car, october)).amendments is [line]
        and if may_read { line.reason == "I forgot" } else { line.reason is none }
    }

    // Declining it frees the miles.
    clerk.send(Server.review.decline(clerk.send(Server.desk.to_do()).requests[0].id, "Not yours"))
    _ = drivers[1 - winner].send(asking)
    expect beneath(clerk, car) == ["1133-1173 {["Bo", "Ann"][winner]} private waiting"]
  })
}

test "a waiting request counts toward the limit of 500, until it's withdrawn" with scenarios {
  set_time_limit(5m)
  play(() => {
    Autumn { ann, car, write_off, anns_private, .. } = closed_autumn()
    log_many(ann, car, 499, on: march.first_day())
    id = ann.send(Server.amendments.take_over(write_off, forgot(1133, 1140)))
    logging = Server.trips.log(car, drive(1210, 1220))
    asking = Server.amendments.take_over(write_off, forgot(1140, 1150))
    is_full = "You've reached the limit of 500 waiting trips and requests."
    expect ann.send(logging) fails e and e.message.starts_with(is_full)
    expect ann.send(asking) fails e and e.message.starts_with(is_full)
    expect ann.send(switching(anns_private, :business)) fails e and e.message.starts_with(is_full)

    // That makes room for one of either.
    ann.send(Server.amendments.withdraw(id))
    calls = if each(false, true) { [logging, asking] } else { [asking, logging] }
    _ = ann.send(calls[0])
    expect ann.send(calls[1]) fails e and e.message.contains("limit of 500")
  })
}

test "a decision is final, and its driver sees who made it" with scenarios {
  play(() => {
    Autumn { clerk, ann, bo, car, other_clerk, write_off, .. } = closed_autumn()
    ids = [1133, 1140, 1150].map(start => {
      ann.send(Server.amendments.take_over(write_off, forgot(start, start + 5)))
    })

    expect ann.send(Server.review.approve(ids[0])) fails e and e.kind is :forbidden
    expect ann.send(Server.review.decline(ids[0], "No")) fails e and e.kind is :forbidden
    clerk.send(Server.review.approve(ids[0]))
    other_clerk.send(Server.review.decline(ids[1], "That was the garage"))
    for id in ids[..2] {
      for call in [Server.review.approve(id), Server.review.decline(id, "No")] {
        expect clerk.send(call) fails e and e.message.starts_with("That request has already been")
      }

      expect ann.send(Server.amendments.withdraw(id)) fails e and e.kind is :forbidden
    }

    outcomes = ann.send(Server.amendments.mine()).map(line => {
      "{line.outcome.name} {line.clerk else "-"} {line.decline_reason else "-"}"
    })

    expect outcomes == ["waiting - -", "declined Dee That was the garage", "approved Cat -"]
    expect bo.send(Server.amendments.mine()).is_empty()
    expect clerk.send(Server.desk.to_do()).requests.map(line => line.id) == [ids[2]]
    expect beneath(bo, car) == ["1133-1138 Ann private approved", "1150-1155 Ann private waiting"]
    expect bo.send(Server.amendments.take_over(write_off, forgot(1137, 1139))) fails e
      and e.message == "Ann has already asked for 1,133 to 1,138."
  })
}

test "of an approval, a refusal and a withdrawal at once, just one counts" with scenarios {
  set_time_limit(5m)
  play(() => {
    Autumn { clerk, ann, other_clerk, write_off, .. } = closed_autumn()
    id = ann.send(Server.amendments.take_over(write_off, forgot(1133, 1173)))
    people = [copy ann, clerk, other_clerk]
    calls = [
      Server.amendments.withdraw(id),
      Server.review.approve(id),
      Server.review.decline(id, "No"),
    ]
    replies = simulate(only: [], () => tasks.map_index(3, i => people[i].post_call(calls[i])))
    expect replies.count(reply => reply.status() == 200) == 1

    outcome = ann.send(Server.amendments.mine()).first()?.outcome
    expect replies.map(reply => reply.status() == 200)
      == [outcome is none, outcome == :approved, outcome == :declined]
  })
}

test "only its driver can switch a trip, and only on a closed sheet" with scenarios {
  play(() => {
    pool = open_autumn()
    Autumn { clerk, ann, bo, car, bos_private, write_off, .. } = pool
    returned = logged(bo, car, drive(1100, 1110, :private, on: october.first_day()))
    clerk.send(Server.review.return_trip(Seen.of(returned), "Logged twice"))
    expect bo.send(switching(bos_private, :business)) fails e and e.kind is :not_found

    pool.close(car, [october])
    for other in [ann, clerk] {
      expect other.send(switching(bos_private, :business)) fails e and e.kind is :forbidden
    }

    for id in [returned.id, write_off] {
      expect bo.send(switching(id, :business)) fails e and e.kind is :not_found
    }

    expect bo.send(switching(bos_private, :private)) fails e
      and e.message == "Those miles already count as private."
    _ = bo.send(switching(bos_private, :business))
    expect beneath(ann, car) == ["1100-1133 Bo business waiting"]
  })
}

test "a takeover is switched once it's approved, one request at a time, and back" with scenarios {
  play(() => {
    Autumn { clerk, ann, bo, car, write_off, .. } = closed_autumn()
    takeover = ann.send(Server.amendments.take_over(write_off, forgot(1133, 1173)))
    expect ann.send(switching(takeover, :business)) fails e and e.kind is :not_found
    clerk.send(Server.review.approve(takeover))
    expect bo.send(switching(takeover, :business)) fails e and e.kind is :forbidden

    clerk.send(Server.review.decline(ann.send(switching(takeover, :business)), "No"))
    for usage in [Usage.business, :private, :business] {
      expect ann.send(switching(takeover, usage.other())) fails e
        and e.message.contains("already count as")
      id = ann.send(switching(takeover, usage))
      for again in Usage.all {
        expect ann.send(switching(takeover, again)) fails e
          and e.message == "A switch of those miles is already waiting."
      }

      clerk.send(Server.review.approve(id))
      expect ann.send(switching(id, usage.other())) fails e and e.kind is :not_found
    }

    expect beneath(bo, car) == ["private", "business", "private", "business"].map(usage => {
      "1133-1173 Ann {usage} approved"
    })
  })
}

test "of two switches of a trip that are sent at once, one is saved" with scenarios {
  set_time_limit(5m)
  play(() => {
    Autumn { ann, car, anns_private, .. } = closed_autumn()
    asking = switching(anns_private, :business)
    replies = simulate(only: [], () => tasks.map_index(2, _ => ann.post_call(asking)))
    expect replies.count(reply => reply.contains("already waiting")) == 1
    expect beneath(ann, car) == ["1173-1200 Ann business waiting"]
  })
}

test "an amendment goes on the sheet that has its miles, whatever the trip's date" with scenarios {
  play(() => {
    pool = open_autumn()
    Autumn { clerk, ann, other_car, .. } = pool
    id = accepted(clerk, ann, other_car, november, 1050, 1060, :private)
    _ = accepted(clerk, ann, other_car, october, 1060, 1070, :private)
    pool.close(other_car)
    _ = ann.send(switching(id, :business))
    expect beneath(ann, other_car) == ["1050-1060 Ann business waiting"]
    expect ann.send(Server.amendments.mine())[0].month == october
  })
}

test "a driver asks from the sheet, a clerk decides under Review, and the sheet stays as it was"
    with scenarios, test_tabs {
  play(() => {
    Autumn { clerk, ann, bo, car, .. } = closed_autumn()
    (tab, requests) = (ann.open_tab("/cars/{car}/2026-10"), css(".amendments tbody tr"))
    as_closed = tab.texts(css(".chain .words, .legend, .driver"))
    expect tab.texts(css(".chain button"))
      == ["Switch to private", "Take over", "Switch to business"]
    tab.click("Take over 1,133 to 1,173")
    tab.type("End reading", "1180")
    tab.type("Use", "Private")
    tab.type("Reason", "Dentist")
    tab.click("Ask the clerk")
    expect tab.is_visible("The write-off only runs from 1,133 to 1,173.")
    tab.type("End reading", "1163")
    tab.click("Ask the clerk")
    tab.click("Switch 1,173 to 1,200 to business")
    tab.type("Reason", "A client")
    tab.click("Ask the clerk")
    expect bo.open_tab("/cars/{car}/2026-10").texts(requests) == [
      "Ann Take over 1,133 to 1,163 as private 30 Waiting",
      "Ann Switch 1,173 to 1,200 to business 27 Waiting",
    ]

    review = clerk.open_tab("/review")
    expect review.texts(requests) == [
      "Ann Golf, October 2026 Take over 1,133 to 1,163 as private 30 Dentist Approve Decline",
      "Ann Golf, October 2026 Switch 1,173 to 1,200 to business 27 A client Approve Decline",
    ]
    review.click("Approve 1,133 to 1,163")
    review.click("Decline 1,173 to 1,200")
    review.type("Reason", "That was a Sunday")
    review.click("Decline the request")
    expect review.count(requests) == 0

    wait(15s)
    expect tab.texts(css(".chain .words, .legend, .driver")) == as_closed
    expect tab.texts(requests)
      == ["Ann Take over 1,133 to 1,163 as private 30 Dentist Approved by Cat Switch to business"]
    tab.click("Switch 1,133 to 1,163 to business")
    tab.type("Reason", "Oops")
    tab.click("Ask the clerk")
    tab.click("My trips")
    expect tab.texts(requests) == [
      "Golf, October 2026 Switch 1,133 to 1,163 to business 30 Oops Waiting Withdraw",
      "Golf, October 2026 Switch 1,173 to 1,200 to business 27 A client Declined by Cat “That was a Sunday”",
      "Golf, October 2026 Take over 1,133 to 1,163 as private 30 Dentist Approved by Cat",
    ]
    tab.click("Withdraw 1,133 to 1,163")
    expect tab.count(requests) == 2
  })
}

test "My trips says what a switched trip counts as, and keeps its totals as logged"
    with scenarios, test_tabs {
  play(() => {
    (Office { clerk, ann, car, .. }, trip) = day_out()
    _ = ann.send(Server.trips.correct(trip.id, Edit.of(trip.details, leeds(1000, 1120, :private))))
    clerk.send(Server.review.accept(Seen.of(current(ann, trip.id))))
    clerk.send(closing_call(clerk, car, october))
    tab = ann.open_tab("/trips")
    expect_trip(tab, "Private Leeds Accepted Switch to business")

    _ = ann.send(switching(trip.id, :business))
    expect_trip(tab, "Private Leeds Accepted")
    desk = clerk.open_tab("/review")
    expect desk.is_visible("0 trips and 1 request waiting, and 4 months to close.")
    desk.click("Approve 1,000 to 1,120")
    expect desk.is_visible("0 trips and 0 requests waiting, and 4 months to close.")
    expect_trip(tab, "Logged as private Now counts as business Leeds Accepted Switch to private")

    // It still counts as business while a switch back waits, and if that's declined.
    back = ann.send(switching(trip.id, :private))
    expect_trip(tab, "Logged as private Now counts as business Leeds Accepted")
    clerk.send(Server.review.decline(back, "It was a client"))
    expect_trip(tab, "Logged as private Now counts as business Leeds Accepted Switch to private")

    clerk.send(Server.review.approve(ann.send(switching(trip.id, :private))))
    expect_trip(tab, "Private Leeds Accepted Switch to business")
  })
}

fn expect_trip(tab: BrowserTab, ending: Str) {
  tab.reload()
  expect tab.texts(css("tbody tr"))[0] == "Oct 5, 2026 Golf 1,000 to 1,120 120 {ending}"
  expect tab.texts(css(".stats dd")) == ["0", "120", "0"]
}
