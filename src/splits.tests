// Splitting a trip in two.
import calls { Edit, ExportCall, Seen }
import tasks
import server/scenarios { TestClient }
import ../share/trip { Split, TripDetails, TripVersion, Usage }
import ./account { joined }
import ./cars { CarDetails, november, october }
import ./main { play }
import ./months { read_odometer }
import ./office { current, drive, logged }
import ./people { invited }
import ./rates { set_rate }
import ./review
import ./sheets { outline }
import ./trips { log_many }

// Ann has one trip waiting, in a Golf whose log starts in October, at 1,000.
pub data DayOut { ann: TestClient, bo: TestClient, cat: TestClient, golf: Text, trip: TripVersion }

pub fn day_out() -> DayOut {
  (ann, bo, (cat, _)) = (joined("Ann"), joined("Bo"), invited("Cat", :clerk))
  golf = cat.send(Server.cars.add(CarDetails { ..cars.golf(), first_month: october }))
  set_rate(cat, golf, october, 15)
  trip = logged(ann, golf, leeds(1000, 1120))
  DayOut { ann, bo, cat, golf, trip }
}

pub fn leeds(start: Int, end: Int, usage: Usage = :business) -> TripDetails {
  drive(start, end, usage, on: october.first_day().with_day(5), note: "Leeds")
}

pub fn splitting(
  trip: TripVersion,
  at: Int,
  first: Usage = :business,
  second: Usage = :private,
) -> ExportCall<Text> {
  Server.trips.split(Seen.of(trip), Split { at, first, second })
}

// Returns a driver's trips, in the odometer's order.
fn trips_of(driver: TestClient) -> List<TripDetails> {
  driver.send(Server.trips.mine()).map(line => line.version.details).sorted_by(trip => trip.start)
}

const out_of_range =
  "The trip runs from 1,000 to 1,120, so enter a whole number from 1,001 to 1,119."

test "a trip becomes two that keep its date and note, and each then goes its own way"
    with scenarios {
  play(() => {
    DayOut { ann, bo, cat, golf, trip } = day_out()
    second = ann.send(splitting(trip, 1100))
    expect trips_of(ann) == [leeds(1000, 1100), leeds(1100, 1120, :private)]
    expect outline(ann, golf, october) == ["1000-1100 Ann", "1100-1120 Ann"]
    for row in bo.send(Server.sheets.show(golf, october)).rows {
      expect row.content is :trip(line) and line.version.details.note == "" and not line.is_claim
    }

    // The clerk can't accept the whole trip any more.
    expect cat.send(Server.review.accept(Seen.of(trip))) fails e and e.code == "changed_elsewhere"
    cat.send(Server.review.return_trip(Seen.of(current(ann, second)), "Really?"))
    expect current(ann, trip.id).status is :waiting
    ann.send(Server.trips.delete(Seen.of(current(ann, trip.id))))
    expect trips_of(ann) == [leeds(1100, 1120, :private)]
  })
}

test "a trip is only split strictly between its readings, and one mile isn't" with scenarios {
  play(() => {
    DayOut { ann, trip, .. } = day_out()
    for at in [Int.min_value(), -1, 999, 1000, 1120, 1121, 1_000_000, Int.max_value()] {
      expect ann.send(splitting(trip, at)) fails e and e.message == out_of_range
    }

    expect trips_of(ann) == [leeds(1000, 1120)]
    second = ann.send(splitting(trip, 1001, :business, :business))
    _ = ann.send(splitting(current(ann, second), 1119, :private, :business))
    expect trips_of(ann) == [leeds(1000, 1001), leeds(1001, 1119, :private), leeds(1119, 1120)]
    expect ann.send(splitting(current(ann, trip.id), 1001)) fails e
      and e.message == "A trip of one mile can't be split."
  })
}

test "only its driver splits a trip, and only while it waits" with scenarios {
  play(() => {
    DayOut { ann, bo, cat, trip, .. } = day_out()
    for other in [copy bo, copy cat] {
      expect other.send(splitting(trip, 1100)) fails e
        and e.message == "Only its driver can change a trip."
    }

    cat.send(Server.review.accept(Seen.of(trip)))
    expect ann.send(splitting(current(ann, trip.id), 1100)) fails e
      and e.message.contains("has been accepted")
    cat.send(Server.review.return_trip(Seen.of(current(ann, trip.id)), "All business?"))
    expect ann.send(splitting(current(ann, trip.id), 1100)) fails e
      and e.message == "That trip was returned. Send it again before splitting it."
    expect trips_of(ann) == [leeds(1000, 1120)]

    _ = ann.send(Server.trips.correct(trip.id, Edit.of(trip.details, trip.details)))
    _ = ann.send(splitting(current(ann, trip.id), 1100))
    expect trips_of(ann) == [leeds(1000, 1100), leeds(1100, 1120, :private)]
  })
}

test "of two splits that are sent at once, one is saved" with scenarios {
  play(() => {
    DayOut { ann, trip, .. } = day_out()
    readings = [1050, 1100]
    replies = simulate(only: [], () => {
      tasks.map_index(2, i => ann.post_call(splitting(trip, readings[i])))
    })

    expect replies.count(reply => reply.contains("changed_elsewhere")) == 1
    at = readings[
      replies.find_where(reply => reply.status() == 200) else panic("neither was saved")
    ]
    expect trips_of(ann) == [leeds(1000, at), leeds(at, 1120, :private)]
  })
}

test "a trip that's split as the clerk accepts it is one or the other" with scenarios {
  play(() => {
    DayOut { ann, cat, trip, .. } = day_out()
    replies = simulate(only: [], () => {
      tasks.map_index(2, i => match i {
        0 => ann.post_call(splitting(trip, 1100))
        else => cat.post_call(Server.review.accept(Seen.of(trip)))
      })
    })

    expect replies.count(reply => reply.status() < 300) == 1
    statuses = ann.send(Server.trips.mine()).map(line => line.version.status)
    expect statuses == if replies[0].status() == 200 { [:waiting, :waiting] } else { [:accepted] }
  })
}

test "a split is refused if anything in the trip has changed" with scenarios {
  changed = each(
    leeds(1000, 1110),
    leeds(1000, 1120, :private),
    TripDetails { ..leeds(1000, 1120), note: "York" },
    TripDetails { ..leeds(1000, 1120), date: october.last_day() },
  )

  play(() => {
    DayOut { ann, trip, .. } = day_out()
    _ = ann.send(Server.trips.correct(trip.id, Edit.of(trip.details, changed)))
    expect ann.send(splitting(trip, 1100)) fails e and e.code == "changed_elsewhere"
    expect trips_of(ann) == [changed]
  })
}

test "both parts are saved or neither is, even if the server crashes or its disk fails"
    with scenarios {
  play(() => {
    DayOut { ann, trip, .. } = day_out()
    same_call = ann.with_header("idempotency-key", "k1")
    both: List<TripDetails> = [leeds(1000, 1100), leeds(1100, 1120, :private)]
    _ = simulate(() => same_call.post_call(splitting(trip, 1100)))
    expect trips_of(ann) == both or trips_of(ann) == [trip.details]
    _ = same_call.send(splitting(trip, 1100))
    expect trips_of(ann) == both
  })
}

test "a split at the month-end reading puts a later month's miles on its own sheet" with scenarios {
  play(() => {
    DayOut { ann, cat, golf, trip, .. } = day_out()
    later = TripDetails { ..trip.details, date: november.first_day() }
    _ = ann.send(Server.trips.correct(trip.id, Edit.of(trip.details, later)))
    read_odometer(cat, golf, october, 1080)
    expect outline(ann, golf, october) == ["1000-1120 Ann"]
    expect ann.send(Server.sheets.show(golf, october)).last == 1120

    _ = ann.send(splitting(current(ann, trip.id), 1080))
    expect outline(ann, golf, october) == ["1000-1080 Ann"]
    expect ann.send(Server.sheets.show(golf, october)).last == 1080
    expect outline(ann, golf, november) == ["1080-1120 Ann"]
  })
}

test "a claim can be split though a trip has been logged over it, and both parts stay claims"
    with scenarios {
  play(() => {
    DayOut { ann, bo, golf, .. } = day_out()
    first = bo.send(Server.trips.claim_gap(golf, leeds(1120, 1160)))
    _ = logged(ann, golf, leeds(1130, 1170))
    second = bo.send(splitting(current(bo, first), 1140, :business, :business))
    expect trips_of(bo) == [leeds(1120, 1140), leeds(1140, 1160)]
    expect bo.send(Server.trips.mine()).all(line => line.is_claim)
    expect bo.send(
      Server.trips.correct(second, Edit.of(leeds(1140, 1160), leeds(1140, 1161)))
    ) fails e and e.message.contains("Ann's trip")
  })
}

test "a split can make a driver's 500th waiting trip, but no more, even with two at once"
    with scenarios {
  set_time_limit(5m)
  play(() => {
    DayOut { ann, golf, trip, .. } = day_out()
    long = [trip, logged(ann, golf, leeds(1120, 1200))]
    log_many(ann, golf, 497)
    replies = simulate(only: [], () => {
      tasks.map_index(2, i => ann.post_call(splitting(long[i], long[i].details.start + 10)))
    })

    expect replies.count(reply => reply.status() == 200) == 1
    expect replies.count(reply => reply.contains("the limit of 500 waiting trips")) == 1
    hers = trips_of(ann)
    expect hers.size == 500 and hers.sum(it => it.end - it.start) == 200 + 497
  })
}
