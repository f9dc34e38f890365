import calls { Edit }
import tasks
import test_tabs { css }
import server/scenarios { TestClient, kill, start }
import ./cars { CarDetails }
import ./main { play }
import ./months { EndReading, WriteOffDetails }
import ./review
import ./trips
import ./testing/accounts { invited, joined, rename_to }
import ./testing/actions { accepted, closing_call, current, end_log, logged, read_odometer, redo }
import ./testing/dates { december, feb, february, march, november, october }
import ./testing/office { Autumn, Office, open_autumn, open_office }
import ./testing/results { outline }
import ./testing/samples { drive, garage, golf }

test "a month closes once its gaps, overlaps and waiting trips are dealt with" with scenarios {
  play(() => {
    Office { clerk, ann, bo, car } = open_office()
    (anns, bos) = (logged(ann, car, drive(1010, 1040)), logged(bo, car, drive(1030, 1040)))
    expect clerk.send(closing_call(clerk, car)) fails e
      and e.message.contains("1 gap to claim or write off, 1 overlap to correct, 2 trips to accept")

    clerk.send(Server.review.accept(Seen.of(anns)))
    clerk.send(Server.review.return_trip(Seen.of(bos), "Wrong car"))
    expect clerk.send(closing_call(clerk, car)) fails e
      and e.message == "The month can't close: 1 gap to claim or write off."

    _ = clerk.send(Server.months.write_off(car, february, garage(1000, 1010)))
    expect ann.send(closing_call(ann, car)) fails e and e.kind is :forbidden
    clerk.send(closing_call(clerk, car))
  })
}

test "months close in order, and not before they're over" with scenarios {
  play(() => {
    Office { clerk, car, .. } = open_office()
    expect clerk.send(closing_call(clerk, car, march)) fails e
      and e.message.contains("March 2027 isn't over yet, February 2027 has to close first")
    clerk.send(closing_call(clerk, car))
    expect clerk.send(closing_call(clerk, car, march)) fails e
      and e.message == "The month can't close: March 2027 isn't over yet."
  })
}

test "nothing in a closed month can change, even after a restart" with scenarios {
  play(() => {
    Office { clerk, ann, bo, car } = open_office()
    trip = logged(ann, car, drive(1010, 1040))
    clerk.send(Server.review.accept(Seen.of(trip)))
    write_off = clerk.send(Server.months.write_off(car, february, garage(1000, 1010)))
    clerk.send(closing_call(clerk, car))
    kill()
    start([])

    reading = Edit.of(EndReading { reading: none }, EndReading { reading: 1050 })
    replies = [
      bo.post_call(Server.trips.log(car, drive(1039, 1050, on: march.first_day()))),
      bo.post_call(Server.trips.claim_gap(car, drive(1040, 1050))),
      clerk.post_call(Server.review.return_trip(Seen.of(current(ann, trip.id)), "Oops")),
      clerk.post_call(Server.months.undo_write_off(write_off)),
      clerk.post_call(Server.months.write_off(car, february, garage(1040, 1050))),
      clerk.post_call(Server.months.set_end_reading(car, february, reading)),
      clerk.post_call(closing_call(clerk, car)),
    ]

    for reply in replies { expect reply.status() != 200 and reply.contains("closed") }
    _ = logged(bo, car, drive(1045, 1050, on: march.first_day()))
    expect outline(bo, car) == ["1000-1010 written off", "1010-1040 Ann"]
    expect outline(bo, car, march) == ["1040-1045 gap Ann/Bo", "1045-1050 Bo"]
  })
}

test "a month isn't closed on totals that the clerk hasn't seen" with scenarios {
  play(() => {
    Office { clerk, ann, car, .. } = open_office()
    stale = closing_call(clerk, car)
    clerk.send(Server.review.accept(Seen.of(logged(ann, car, drive(1000, 1040)))))
    expect clerk.send(stale) fails e and e.code == "changed_elsewhere"
  })
}

test "a month isn't closed if its miles have gone to another driver since the clerk looked"
    with scenarios {
  play(() => {
    Office { clerk, ann, bo, car } = open_office()
    anns = logged(ann, car, drive(1000, 1040, :private))
    clerk.send(Server.review.accept(Seen.of(anns)))
    stale = closing_call(clerk, car)
    clerk.send(Server.review.return_trip(Seen.of(current(ann, anns.id)), "It was Bo"))
    clerk.send(Server.review.accept(Seen.of(logged(bo, car, anns.details))))
    expect clerk.send(stale) fails e and e.code == "changed_elsewhere"
  })
}

// What can happen to a settled month without changing its totals.
type Meanwhile =
  | swapped_uses
  | moved_reading
  | moved_write_off
  | new_date
  | new_note
  | new_reason
  | returned_trip
  | end_reading
  | later_trip
  | new_name

test "a month closes just if its log is as the clerk saw it" with scenarios {
  meanwhile = each(Meanwhile.all)
  play(() => {
    Office { clerk, ann, bo, car } = open_office()
    (anns, bos) =
      (logged(ann, car, drive(1000, 1020)), logged(bo, car, drive(1020, 1040, :private)))
    clerk.send(Server.review.accept_all(Seen.of([anns, bos, logged(ann, car, drive(1050, 1060))])))
    write_off = clerk.send(Server.months.write_off(car, february, garage(1040, 1050)))
    stale = closing_call(clerk, car)

    match meanwhile {
      :swapped_uses => {
        redo(clerk, ann, anns.id, drive(1000, 1020, :private))
        redo(clerk, bo, bos.id, drive(1020, 1040))
      }
      :moved_reading => {
        redo(clerk, ann, anns.id, drive(1010, 1020))
        clerk.send(Server.review.accept(Seen.of(logged(bo, car, drive(1000, 1010)))))
      }
      :moved_write_off => {
        clerk.send(Server.months.undo_write_off(write_off))
        redo(clerk, bo, bos.id, drive(1030, 1050, :private))
        _ = clerk.send(Server.months.write_off(car, february, garage(1020, 1030)))
      }
      :new_date => redo(clerk, ann, anns.id, drive(1000, 1020, on: feb(11)))
      :new_note => redo(clerk, ann, anns.id, drive(1000, 1020, note: "The beach"))
      :new_reason => {
        clerk.send(Server.months.undo_write_off(write_off))
        stolen = WriteOffDetails { ..garage(1040, 1050), reason: "Stolen" }
        _ = clerk.send(Server.months.write_off(car, february, stolen))
      }
      :returned_trip =>
        clerk.send(Server.review.return_trip(Seen.of(logged(bo, car, drive(1060, 1070))), "No"))
      :end_reading => {
        reading = Edit.of(EndReading { reading: none }, EndReading { reading: 1055 })
        _ = clerk.send(Server.months.set_end_reading(car, february, reading))
      }
      :later_trip => _ = logged(bo, car, drive(1060, 1070, on: march.first_day()))
      :new_name => rename_to(clerk, "Ann", "Ann Lee")
    }

    if meanwhile is :later_trip | :new_name {
      clerk.send(stale)
    } else {
      expect clerk.send(stale) fails e and e.code == "changed_elsewhere"
      clerk.send(closing_call(clerk, car))
    }
  })
}

test "a late trip and the closing of its month don't both succeed" with scenarios {
  play(() => {
    Office { clerk, ann, car, .. } = open_office()
    closing = closing_call(clerk, car)
    replies = simulate(only: [], () => tasks.map_index(2, i => {
      if i == 0 {
        clerk.post_call(closing)
      } else {
        ann.post_call(Server.trips.log(car, drive(1000, 1020)))
      }
    }))

    expect replies.count(reply => reply.status() == 200) == 1
  })
}

test "the clerk works through the checklist, and closes the month" with scenarios, test_tabs {
  play(() => {
    Office { clerk, ann, car, .. } = open_office()
    _ = logged(ann, car, drive(1010, 1040))
    clerk.send(Server.review.return_trip(Seen.of(logged(ann, car, drive(1040, 1050))), "Really?"))
    tab = clerk.open_tab("/cars/{car}/2027-02")
    expect tab.texts(css(".to-do")) == ["1 gap to claim or write off", "1 trip to accept or return"]
    tab.click("Accept 1,010 to 1,040")
    expect tab.is_disabled("Close February 2027")
    tab.click("Write off the gap from 1,000 to 1,010")
    tab.type("Reason", "Delivery")
    tab.click("Write off these miles")
    expect not ann.open_tab("/cars/{car}/2027-02").is_visible("Close February 2027")

    tab.click("Close February 2027")
    expect tab.is_visible(
      "This locks 40 miles, up to 1,040. It leaves out 1 returned trip. It can't be undone."
    )
    tab.click("Close the month")
    expect tab.is_visible("Every mile is accounted for. Admin closed it on Mar 1, 2027.")
    expect tab.texts(css(".chain button")) == ["Take over"]
  })
}

test "the clerk is warned before closing a month that has another's trip"
    with scenarios, test_tabs {
  play(() => {
    Office { clerk, ann, car, .. } = open_office()
    stray = logged(ann, car, drive(1000, 1040, on: march.first_day()))
    clerk.send(Server.review.accept_all(Seen.of([stray, logged(ann, car, drive(1040, 1050))])))
    tab = clerk.open_tab("/cars/{car}/2027-02")
    tab.click("Close February 2027")
    expect tab.has_text(css("dialog"), "Some of its trips are dated in another month.")
  })
}

test "the clerk is told of a returned trip that has this month's miles and another's date"
    with scenarios, test_tabs {
  play(() => {
    Office { clerk, ann, bo, car } = open_office()
    clerk.send(Server.review.accept(Seen.of(logged(bo, car, drive(1040, 1060)))))
    late = logged(ann, car, drive(1000, 1040, on: march.first_day()))
    clerk.send(Server.review.return_trip(Seen.of(late), "Wasn't this in February?"))
    _ = clerk.send(Server.months.write_off(car, february, garage(1000, 1040)))
    tab = clerk.open_tab("/cars/{car}/2027-02")
    expect tab.is_visible("Ann's trip on Mar 1 was returned")
    tab.click("Close February 2027")
    expect tab.has_text(css("dialog"), "It leaves out 1 returned trip.")
  })
}

// ## A car's last month

const wants_a_reading = "The month can't close: The car's last month needs a month-end reading."

fn november_car(clerk: TestClient, plate: Text = "G1", last_month: YearMonth? = none) -> Text {
  clerk.send(Server.cars.add(CarDetails { ..golf(), plate, first_month: november, last_month }))
}

test "a car's last month waits for the reading that shows its last miles" with scenarios {
  play(() => {
    (clerk, _) = invited("Cat", :clerk)
    car = november_car(clerk, last_month: november)
    _ = accepted(clerk, joined("Ann"), car, november, 1000, 1100, :business)
    expect clerk.send(closing_call(clerk, car, november)) fails e and e.message == wants_a_reading

    read_odometer(clerk, car, november, 1400)
    expect outline(clerk, car, november) == ["1000-1100 Ann", "1100-1400 gap Ann/-"]
    _ = clerk.send(Server.months.write_off(car, november, garage(1100, 1400)))
    clerk.send(closing_call(clerk, car, november))
    shown = clerk.send(Server.sheets.show(car, november))
    expect shown.closed is not none and (shown.first, shown.last) == (1000, 1400)
  })
}

test "a closed month can be made a car's last only if it has a month-end reading" with scenarios {
  play(() => {
    (clerk, _) = invited("Cat", :clerk)
    car = november_car(clerk)
    _ = accepted(clerk, joined("Ann"), car, november, 1000, 1100, :business)
    clerk.send(closing_call(clerk, car, november))
    expect end_log(clerk, car, november) fails e
      and e.message
        == "November 2026 closed with no month-end reading. Choose December 2026, and give the final reading there."

    end_log(clerk, car, december)
    expect clerk.send(closing_call(clerk, car, december)) fails e and e.message == wants_a_reading
    read_odometer(clerk, car, december, 1100)
    clerk.send(closing_call(clerk, car, december))

    other = november_car(clerk, plate: "G2")
    read_odometer(clerk, other, november, 1000)
    clerk.send(closing_call(clerk, other, november))
    end_log(clerk, other, november)
  })
}

test "no screen calls a car's last month ready while it has no reading" with scenarios, test_tabs {
  play(() => {
    (clerk, _) = invited("Cat", :clerk)
    car = november_car(clerk, last_month: november)
    read_odometer(clerk, car, november, 1000)
    read_odometer(clerk, car, november, none)
    expect clerk.send(closing_call(clerk, car, november)) fails e and e.message == wants_a_reading

    tab = clerk.open_tab("/review")
    expect tab.texts(css(".list small")) == ["The car's last month needs a month-end reading"]
    tab.click("See the sheet")
    expect tab.texts(css(".to-do")) == ["The car's last month needs a month-end reading"]
    expect tab.is_disabled("Close November 2026")
    tab.click("Enter a reading")
    expect tab.has_text(css("dialog"), "it can't close without a reading")
    tab.type("Reading", "1000")
    tab.click("Save the reading")

    tab.click("Review")
    expect tab.texts(css(".list small")) == ["Ready to close"]
    tab.click("See the sheet")
    tab.click("Close November 2026")
    expect tab.is_visible("This locks 0 miles, up to 1,000. It can't be undone.")
    tab.click("Close the month")
    expect tab.is_visible("This month is closed")
  })
}

test "a month with no reading can't be closed and made the last at the same moment" with scenarios {
  play(() => {
    clerks = [invited("Cat", :clerk).0, invited("Dee", :clerk).0]
    car = clerks[0].send(Server.cars.add(golf()))
    ending = Server.cars.update(car, Edit.of(golf(), CarDetails { ..golf(), last_month: february }))
    both = [clerks[0].new_call(closing_call(clerks[0], car)), clerks[1].new_call(ending)]
    replies = simulate(only: [], () => tasks.map_index(2, i => both[i].send()))

    expect replies.count(reply => reply.status() == 200) == 1
    expect replies.count(reply => reply.status() == 400 and reply.contains("month-end reading"))
      == 1
  })
}

test "a gap names the returned trip that left it, and closing warns of a log that runs too far"
    with scenarios, test_tabs {
  play(() => {
    pool = open_autumn()
    Autumn { clerk, ann, bo, car, .. } = pool
    day = december.first_day()
    pool.close(car, [october, november])
    read_odometer(clerk, car, december, 1280)
    trips = [
      logged(ann, car, drive(1210, 1230, on: day)),
      logged(ann, car, drive(1230, 1260, on: day)),
      logged(bo, car, drive(1260, 1300, on: day)),
    ]
    clerk.send(Server.review.return_trip(Seen.of(trips[1]), "You were ill"))

    bos_tab = bo.open_tab("/cars/{car}/2026-12")
    expect bos_tab.texts(css("li.gap p")) == [
      "30 miles unclaimed",
      "Between Ann's trip on Dec 1 and your trip on Dec 1",
      "Shares miles with Ann's trip on Dec 1, from 1,230 to 1,260, which was returned",
    ]
    expect not bos_tab.screen().contains("You were ill")
    expect ann.open_tab("/").texts(css(".reminders strong")) == ["Your trip on Dec 1 was returned"]
    expect bo.open_tab("/").texts(css(".reminders strong")) == ["Golf: 30 miles unclaimed"]

    _ = ann.send(Server.trips.correct(trips[1].id, Edit.of(trips[1].details, trips[1].details)))
    clerk.send(Server.review.accept_all(Seen.of(trips)))
    tab = clerk.open_tab("/cars/{car}/2026-12")
    tab.click("Close December 2026")
    expect tab.is_visible(
      "This locks 90 miles, up to 1,300. The log runs 20 miles past the month-end reading. It can't be undone."
    )
    tab.click("Close the month")
    expect tab.is_visible("This month is closed")
  })
}
