// Closing a month that has a trip or a write-off of over 1,000 miles.
import calls { Seen }
import test_tabs { css }
import server/scenarios
import ./main { play }
import ./months
import ./review
import ./sheets
import ./testing/actions { accepted, closing_call, issued, logged, read_odometer, redo }
import ./testing/dates { november, october }
import ./testing/office { Office, october_office }
import ./testing/samples { drive, garage }

fn held_up_by(readings: Str) -> Text {
  "{readings} is over 1,000 miles, so the month-end reading has to reach its end"
}

fn refusal_for(readings: Str) -> Text { "The month can't close: {held_up_by(readings)}." }

test "a mistyped reading holds its month up until it's corrected" with scenarios, test_tabs {
  play(() => {
    Office { clerk, ann, bo, car } = october_office()
    _ = accepted(clerk, ann, car, october, 1000, 1500, :business)
    slip = accepted(clerk, ann, car, october, 1500, 15_600, :private)
    for reading in [none, some(1560)] {
      read_odometer(clerk, car, october, reading)
      expect clerk.send(closing_call(clerk, car, october)) fails e
        and e.message == refusal_for("1,500 to 15,600")
      expect clerk.open_tab("/review").texts(css(".list small"))[0] == held_up_by("1,500 to 15,600")
      tab = clerk.open_tab("/cars/{car}/2026-10")
      expect tab.texts(css(".to-do")) == [held_up_by("1,500 to 15,600")]
      expect tab.is_disabled("Close October 2026")
    }

    redo(clerk, ann, slip, drive(1500, 1560, :private, on: october.first_day()))
    clerk.send(closing_call(clerk, car, october))
    expect clerk.send(Server.sheets.show(car, october)).last == 1560
    expect issued(clerk, october) == ["Ann 60 900 0 900"]
    _ = logged(bo, car, drive(1560, 1600, on: november.first_day()))
  })
}

test "a trip of 1,000 miles needs no month-end reading" with scenarios {
  play(() => {
    Office { clerk, ann, car, .. } = october_office()
    _ = accepted(clerk, ann, car, october, 1000, 2000, :business)
    clerk.send(closing_call(clerk, car, october))
  })
}

test "a trip of 1,001 miles needs a month-end reading at its end" with scenarios, test_tabs {
  play(() => {
    Office { clerk, ann, car, .. } = october_office()
    _ = accepted(clerk, ann, car, october, 1000, 2001, :business)
    for reading in [none, some(2000)] {
      read_odometer(clerk, car, october, reading)
      expect clerk.send(closing_call(clerk, car, october)) fails e
        and e.message == refusal_for("1,000 to 2,001")
    }

    tab = clerk.open_tab("/cars/{car}/2026-10")
    tab.click("Change the reading")
    expect tab.has_text(css("dialog"), "it can't close without a reading")
    tab.type("Reading", "2001")
    tab.click("Save the reading")
    expect tab.count(css(".to-do")) == 0
    expect tab.is_visible("The month-end reading reaches the end of 1,000 to 2,001")
    clerk.send(closing_call(clerk, car, october))
  })
}

test "a short trip can still run past the reading that a long one needs" with scenarios, test_tabs {
  play(() => {
    Office { clerk, ann, car, .. } = october_office()
    _ = accepted(clerk, ann, car, october, 1000, 2200, :business)
    _ = accepted(clerk, ann, car, october, 2200, 2250, :business)
    read_odometer(clerk, car, october, 2200)
    tab = clerk.open_tab("/cars/{car}/2026-10")
    tab.click("Close October 2026")
    expect tab.is_visible(
      "This locks 1,250 miles, up to 2,250. The log runs 50 miles past the month-end reading. It can't be undone."
    )
    tab.click("Close the month")
    expect tab.is_visible("This month is closed")
  })
}

test "a long write-off holds its month up too" with scenarios {
  play(() => {
    Office { clerk, ann, car, .. } = october_office()
    _ = accepted(clerk, ann, car, october, 15_500, 15_560, :business)
    _ = clerk.send(Server.months.write_off(car, october, garage(1000, 15_500)))
    for reading in [none, some(1560)] {
      read_odometer(clerk, car, october, reading)
      expect clerk.send(closing_call(clerk, car, october)) fails e
        and e.message == refusal_for("1,000 to 15,500")
    }
  })
}

test "a long trip doesn't hold up a month if it's returned, or on a later sheet" with scenarios {
  play(() => {
    Office { clerk, ann, bo, car } = october_office()
    _ = accepted(clerk, ann, car, october, 1000, 1100, :business)
    slip = logged(ann, car, drive(1100, 15_600, on: october.first_day()))
    clerk.send(Server.review.return_trip(Seen.of(slip), "Too far"))
    _ = accepted(clerk, bo, car, november, 1100, 3000, :business)
    clerk.send(closing_call(clerk, car, october))
    expect clerk.send(Server.sheets.show(car, october)).last == 1100

    expect clerk.send(closing_call(clerk, car, november)) fails e
      and e.message == refusal_for("1,100 to 3,000")
    read_odometer(clerk, car, november, 3000)
    clerk.send(closing_call(clerk, car, november))
  })
}

test "each long trip on the sheet counts, whatever its date" with scenarios {
  play(() => {
    Office { clerk, ann, bo, car } = october_office()
    _ = accepted(clerk, ann, car, october, 1000, 2500, :business)
    _ = accepted(clerk, bo, car, november, 2500, 4000, :business)
    read_odometer(clerk, car, october, 2501)
    expect clerk.send(closing_call(clerk, car, october)) fails e
      and e.message == refusal_for("2,500 to 4,000")
  })
}
