// Claiming gaps.
import calls { Edit, Seen }
import tasks
import test_tabs { css }
import server/scenarios { becomes_true }
import ./entry { look_back_miles }
import ./main { play }
import ./review
import ./trips
import ./testing/accounts { joined }
import ./testing/actions { current, logged }
import ./testing/dates { feb }
import ./testing/office { Office, open_office }
import ./testing/results { outline }
import ./testing/samples { drive }

test "of three drivers who claim a gap at once, just one gets it" with scenarios {
  play(() => {
    Office { ann, bo, car, .. } = open_office()
    _ = logged(ann, car, drive(1050, 1060))
    drivers = [copy ann, bo, joined("Cy")]
    replies = simulate(only: [], () => {
      tasks.map_index(3, i => drivers[i].post_call(Server.trips.claim_gap(car, drive(1000, 1050))))
    })

    expect replies.count(reply => reply.status() == 200) == 1
    expect replies.count(reply => reply.contains("already belong to")) == 2
    expect outline(ann, car).size == 2
  })
}

test "two drivers split a gap, but neither can stretch into the other's part" with scenarios {
  play(() => {
    Office { ann, bo, car, .. } = open_office()
    _ = logged(ann, car, drive(1050, 1060))
    id = ann.send(Server.trips.claim_gap(car, drive(1010, 1020)))
    expect bo.send(Server.trips.claim_gap(car, drive(1019, 1050))) fails e
      and e.message == "Some of those miles already belong to Ann's trip from 1,010 to 1,020."
    _ = bo.send(Server.trips.claim_gap(car, drive(1020, 1050)))
    expect ann.send(Server.trips.correct(id, Edit.of(drive(1010, 1020), drive(1010, 1021)))) fails e
      and e.message.contains("Bo's trip")
    expect outline(ann, car)
      == ["1000-1010 gap -/Ann", "1010-1020 Ann", "1020-1050 Bo", "1050-1060 Ann"]
  })
}

test "the last mile of a trip can't be claimed, however long the trip is" with scenarios {
  end = 1000 + each(look_back_miles, look_back_miles + 1, look_back_miles + 2, 900_000)
  play(() => {
    Office { ann, bo, car, .. } = open_office()
    _ = logged(ann, car, drive(1000, end))
    expect bo.send(Server.trips.claim_gap(car, drive(end - 1, end + 5))) fails e
      and e.message.contains("Ann's trip")
    _ = bo.send(Server.trips.claim_gap(car, drive(end, end + 5)))
  })
}

test "a claim that someone has logged a trip over can still be shortened" with scenarios {
  play(() => {
    Office { ann, bo, car, .. } = open_office()
    id = ann.send(Server.trips.claim_gap(car, drive(1000, 1030)))
    _ = logged(bo, car, drive(1020, 1050))
    _ = ann.send(Server.trips.correct(id, Edit.of(drive(1000, 1030), drive(1000, 1025))))
    expect outline(ann, car)[1] == "1020-1025 overlap Ann/Bo"
  })
}

test "a claim that someone has logged a trip over can still grow into free miles" with scenarios {
  play(() => {
    Office { ann, bo, car, .. } = open_office()
    id = ann.send(Server.trips.claim_gap(car, drive(1010, 1030)))
    _ = logged(bo, car, drive(1020, 1050))
    _ = ann.send(Server.trips.correct(id, Edit.of(drive(1010, 1030), drive(1000, 1030))))
    expect ann.send(Server.trips.correct(id, Edit.of(drive(1000, 1030), drive(1000, 1031)))) fails e
      and e.message.contains("Bo's trip")
    expect outline(ann, car) == ["1000-1030 Ann", "1020-1030 overlap Ann/Bo", "1020-1050 Bo"]
  })
}

test "a returned claim can't be sent again once someone else has claimed its miles" with scenarios {
  play(() => {
    Office { clerk, ann, bo, car } = open_office()
    id = ann.send(Server.trips.claim_gap(car, drive(1000, 1030)))
    _ = ann.send(Server.trips.correct(id, Edit.of(drive(1000, 1030), drive(1000, 1025))))
    clerk.send(Server.review.return_trip(Seen.of(current(ann, id)), "Was it you?"))
    _ = bo.send(Server.trips.claim_gap(car, drive(1020, 1030)))
    expect ann.send(Server.trips.correct(id, Edit.of(drive(1000, 1025), drive(1000, 1025)))) fails e
      and e.message.contains("Bo's trip")
    _ = ann.send(Server.trips.correct(id, Edit.of(drive(1000, 1025), drive(1000, 1020))))
    expect outline(ann, car) == ["1000-1020 Ann", "1020-1030 Bo"]
  })
}

test "a claim is saved once, even if the server crashes or its disk fails" with scenarios {
  play(() => {
    Office { ann, car, .. } = open_office()
    (same_call, claiming) =
      (ann.with_header("idempotency-key", "k1"), Server.trips.claim_gap(car, drive(1000, 1030)))
    _ = simulate(() => same_call.post_call(claiming))
    _ = same_call.send(claiming)
    expect outline(ann, car) == ["1000-1030 Ann"]
  })
}

test "a driver who is beaten to a gap is told by whom, and claims the rest"
    with scenarios, test_tabs {
  play(() => {
    Office { ann, bo, car, .. } = open_office()
    _ = logged(ann, car, drive(1050, 1060, on: feb(7)))
    (slow, quick) = (ann.open_tab("/cars/{car}/2027-02"), bo.open_tab("/cars/{car}/2027-02"))
    slow.click("Claim the gap from 1,000 to 1,050")
    quick.click("Claim the gap from 1,000 to 1,050")
    expect quick.value("Date") == "2027-02-07"
    quick.type("End reading", "1020")

    slow.set_network(:late_request(2s))
    slow.click("Claim these miles")
    quick.click("Claim these miles")
    expect becomes_true(
      10s,
      () => slow.is_visible("Some of those miles already belong to Bo's trip from 1,000 to 1,020."),
    )

    slow.set_network(:ok)
    slow.type("Start reading", "1020")
    slow.click("Claim these miles")
    expect becomes_true(
      15s,
      () => quick.texts(css(".chain .title"))
        == ["Bo · 20 miles, business", "Ann · 30 miles, business", "Ann · 10 miles, business"],
    )
  })
}
