import tasks
import test_tabs { css }
import server/scenarios
import ./main { play }
import ./trips
import ./testing/actions { logged }
import ./testing/dates { february, march }
import ./testing/office { Office, open_office }
import ./testing/results { outline }
import ./testing/samples { drive, garage }

test "a write-off has to fit in a gap, and undoing one can't remove a trip" with scenarios {
  play(() => {
    Office { clerk, ann, car, .. } = open_office()
    trip = logged(ann, car, drive(1020, 1040))
    mistakes = [
      (garage(1000, 1021), "Some of those miles already belong to Ann's trip from 1,020 to 1,040."),
      (garage(999, 1020), "Some of those miles aren't on this month's sheet."),
      (garage(1040, 1041), "Some of those miles aren't on this month's sheet."),
      (garage(1010, 1010), "The end reading has to be higher than the start."),
    ]

    for (details, reason) in mistakes {
      expect clerk.send(Server.months.write_off(car, february, details)) fails e
        and e.message == reason
    }

    expect clerk.send(Server.months.undo_write_off(trip.id)) fails e and e.kind is :forbidden
  })
}

test "if a gap is claimed and written off at once, just one succeeds" with scenarios {
  play(() => {
    Office { clerk, ann, car, .. } = open_office()
    _ = logged(ann, car, drive(1020, 1040))
    replies = simulate(only: [], () => tasks.map_index(2, i => {
      if i == 0 {
        ann.post_call(Server.trips.claim_gap(car, drive(1000, 1020)))
      } else {
        clerk.post_call(Server.months.write_off(car, february, garage(1000, 1020)))
      }
    }))

    expect replies.count(reply => reply.status() == 200) == 1 and outline(ann, car).size == 2
  })
}

test "a month-end reading reveals a gap, which the clerk writes off and restores"
    with scenarios, test_tabs {
  play(() => {
    Office { clerk, ann, bo, car } = open_office()
    _ = logged(ann, car, drive(1000, 1040))
    _ = logged(bo, car, drive(1070, 1080, on: march.first_day()))
    tab = clerk.open_tab("/cars/{car}/2027-02")
    tab.click("Enter a reading")
    tab.type("Reading", "999")
    tab.click("Save the reading")
    expect tab.is_visible("The month began at 1,000.")
    tab.type("Reading", "1034")
    tab.click("Save the reading")
    expect tab.is_visible("The log runs 6 miles past that.")
    tab.click("Change the reading")
    tab.type("Reading", "1052")
    tab.click("Save the reading")
    expect outline(ann, car) == ["1000-1040 Ann", "1040-1052 gap Ann/Bo"]
    expect outline(ann, car, march) == ["1052-1070 gap Ann/Bo", "1070-1080 Bo"]
    expect not ann.open_tab("/cars/{car}/2027-02")
      .is_visible("Write off the gap from 1,040 to 1,052")

    tab.click("Write off the gap from 1,040 to 1,052")
    tab.type("Reason", "Road test")
    tab.click("Write off these miles")
    expect tab.is_visible("By Admin · Road test")
    expect tab.texts(css(".legend dd")) == ["40 mi", "0 mi", "12 mi", "0 mi", "0 mi"]

    tab.click("Undo the write-off from 1,040 to 1,052")
    expect tab.is_visible("12 miles unclaimed")
    tab.click("Change the reading")
    tab.type("Reading", "")
    tab.click("Save the reading")
    expect outline(ann, car) == ["1000-1040 Ann"]
  })
}
