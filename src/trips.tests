import server/scenarios { kill, start }
import ./cars { january, march }
import ./main { play }
import ./office { Office, current, drive, logged, open_office }

test "a driver logs a trip, corrects it and deletes it" with scenarios {
  play(() => {
    Office { ann, bo, car, .. } = open_office()
    trip = logged(ann, car, drive(1000, 1040, note: "Leeds"))
    expect trip.details == drive(1000, 1040, note: "Leeds") and trip.status is :waiting
    expect bo.send(Server.trips.mine()).is_empty()

    _ = ann.send(Server.trips.correct(trip.id, Edit.of(trip.details, drive(1000, 1045, :private))))
    expect current(ann, trip.id).details == drive(1000, 1045, :private)

    expect ann.send(Server.trips.delete(Seen.of(trip))) fails e and e.code == "changed_elsewhere"
    ann.send(Server.trips.delete(Seen.of(current(ann, trip.id))))
    expect ann.send(Server.trips.mine()).is_empty()
  })
}

test "neither another driver nor the clerk can correct or delete a trip" with scenarios {
  play(() => {
    Office { clerk, ann, bo, car } = open_office()
    trip = logged(ann, car, drive(1000, 1040))
    for other in [bo, clerk] {
      expect other.send(
        Server.trips.correct(trip.id, Edit.of(trip.details, drive(1000, 1090)))
      ) fails e and e.message == "Only its driver can change a trip."
      expect other.send(Server.trips.delete(Seen.of(trip))) fails e and e.kind is :forbidden
    }

    expect current(ann, trip.id) == trip
  })
}

test "a trip that can't be right is refused, with the reason" with scenarios {
  play(() => {
    Office { ann, car, .. } = open_office()
    mistakes = [
      (drive(1040, 1040), "The end reading has to be higher than the start."),
      (drive(1040, 1020), "The end reading has to be higher than the start."),
      (drive(999, 1020), "This car's log starts at 1,000."),
      (drive(1000, 1020, on: january.last_day()), "This car's log starts in February 2027."),
      (drive(1000, 1020, on: march.first_day().with_day(2)), "That day hasn't come yet."),
    ]

    for (details, reason) in mistakes {
      expect ann.send(Server.trips.log(car, details)) fails e and e.message == reason
    }

    expect ann.send(Server.trips.log("no car", drive(1000, 1020))) fails e and e.kind is :not_found
  })
}

test "a trip is logged once, even if it's sent again after a restart" with scenarios {
  play(() => {
    Office { ann, car, .. } = open_office()
    same_call = ann.with_header("idempotency-key", "k1")
    _ = same_call.send(Server.trips.log(car, drive(1000, 1040)))
    kill()
    start([])
    _ = same_call.send(Server.trips.log(car, drive(1000, 1040)))
    expect ann.send(Server.trips.mine()).size == 1
  })
}
