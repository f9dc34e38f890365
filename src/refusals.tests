// Which refusal a call gets when it has several faults, and how long each typed text may be.
import calls { Edit, Seen }
import time { YearMonth }
import server/scenarios
import ./amendments
import ./cars { CarDetails }
import ./main { play }
import ./months
import ./review
import ./trips
import ./testing/accounts { listed, rename_to }
import ./testing/actions { accepted, closing_call, logged }
import ./testing/dates { november, october }
import ./testing/office { Office, october_office }
import ./testing/samples { drive, forgot, garage, golf, polo }

test "readings that run backwards are refused after a wrong month, and before closed miles"
    with scenarios {
  play(() => {
    Office { clerk, ann, bo, car } = october_office()
    _ = accepted(clerk, ann, car, october, 1040, 1100, :business)
    write_off = clerk.send(Server.months.write_off(car, october, garage(1000, 1040)))
    expect bo.send(Server.amendments.take_over(write_off, forgot(1020, 1010))) fails e
      and e.message == "Only a write-off in a closed month can be taken over."

    clerk.send(closing_call(clerk, car, october))
    day = october.first_day()
    for call in [
      Server.amendments.take_over(write_off, forgot(1060, 1050)),
      Server.trips.log(car, drive(1060, 1050, on: day)),
    ] {
      expect bo.send(call) fails e
        and e.message == "The end reading has to be higher than the start."
        and e.field == "end"
    }

    expect clerk.send(Server.months.write_off(car, october, garage(1060, 1050))) fails e
      and e.message == "October 2026 is already closed."
    expect bo.send(Server.trips.log(car, drive(1050, 1150, on: day))) fails e
      and e.message == "The miles up to 1,100 are in a closed month."
    expect bo.send(Server.trips.log(car, drive(1100, 1150, on: day))) fails e
      and e.message
        == "October 2026 is closed. Choose a later day, and put the real one in the note."
  })
}

test "a driver hears of the limit of 500 before hearing that the miles are taken" with scenarios {
  set_time_limit(5m)
  play(() => {
    Office { clerk, ann, bo, car } = october_office()
    _ = accepted(clerk, ann, car, october, 1040, 1100, :business)
    write_off = clerk.send(Server.months.write_off(car, october, garage(1000, 1040)))
    clerk.send(closing_call(clerk, car, october))
    _ = bo.send(Server.amendments.take_over(write_off, forgot(1000, 1040)))
    day = november.first_day()
    for start in 1100..1599 {
      _ = ann.send(Server.trips.log(car, drive(start, start + 1, on: day)))
    }

    last = logged(ann, car, drive(1599, 1600, on: day))

    claiming = Server.trips.claim_gap(car, drive(1100, 1101, on: day))
    asking = Server.amendments.take_over(write_off, forgot(1000, 1010))
    for call in [claiming, asking] {
      expect ann.send(call) fails e
        and e.message
          == "You've reached the limit of 500 waiting trips. Ask a clerk to go through them."
    }

    clerk.send(Server.review.accept(Seen.of(last)))
    expect ann.send(claiming) fails e
      and e.message == "Some of those miles already belong to Ann's trip from 1,100 to 1,101."
    expect ann.send(asking) fails e and e.message == "Bo has already asked for 1,000 to 1,040."
  })
}

test "a plate is checked after a closed log's start, and before a new log's" with scenarios {
  play(() => {
    Office { clerk, car, .. } = october_office()
    rename_to(clerk, "Ann", "ANN")
    expect listed(clerk, "Ann").name == "ANN"
    added = CarDetails { ..golf(), first_month: october }
    saved = CarDetails { ..added, plate: "ab12-cde" }
    expect clerk.send(Server.cars.update(car, Edit.of(added, saved))) == saved

    too_early = CarDetails { ..polo(), first_month: YearMonth { year: 2016, month: 10 } }
    expect clerk.send(Server.cars.add(CarDetails { ..too_early, plate: "AB12CDE" })) fails e
      and e.message == "Golf already has that plate."
    expect clerk.send(Server.cars.add(too_early)) fails e
      and e.message == "Choose this month, or one in the past year."

    clerk.send(closing_call(clerk, car, october))
    wrong = CarDetails { ..saved, plate: "AB+12", first_reading: 900 }
    expect clerk.send(Server.cars.update(car, Edit.of(saved, wrong))) fails e
      and e.message == "A month has been closed, so the start of the log can't move."
  })
}

// The types wouldn't let a test make a text that's too long, so this writes each call's JSON.
test "each text's limit is in characters, and not bytes" with scenarios {
  play(() => {
    Office { clerk, ann, car, .. } = october_office()
    _ = logged(ann, car, drive(1040, 1100, on: october.first_day()))
    trip = `{"date":"2026-10-01","start":1100,"end":1110,"usage":"business","note":"TEXT"}`
    write_off = `{"start":1000,"end":1040,"reason":"TEXT"}`
    opening = `"first_month":"2026-10","first_reading":0`
    for (address, body, limit) in [
      ("trips/log", `{"car_id":"CAR","details":` + trip + "}", 200),
      ("months/write_off", `{"car_id":"CAR","month":"2026-10","details":` + write_off + "}", 200),
      ("people/invite", `{"name":"TEXT","email":"cy@example.com","role":"driver"}`, 100),
      ("cars/add", `{"details":{"name":"TEXT","plate":"P1",` + opening + "}}", 40),
      ("cars/add", `{"details":{"name":"Polo","plate":"TEXT",` + opening + "}}", 12),
    ] {
      replies = [limit + 1, limit].map(count => {
        text = "\u{e9}".repeat(count)
        clerk.post("/_calls/{address}", body.replace("CAR", car).replace("TEXT", text))
      })

      expect replies[0].status() == 400 and replies[0].contains("{limit} characters")
      expect replies[1].status() is 200 | 204
    }
  })
}
