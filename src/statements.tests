import calls { Edit, Seen }
import tasks
import test_tabs { BrowserTab, browser_only, css }
import server/scenarios { TestClient, wait }
import ./amendments
import ./autumn { Autumn, OneCar, closed_autumn, one_car, open_autumn }
import ./cars { CarDetails }
import ./main { play }
import ./people
import ./review
import ./sheets
import ./splits { DayOut, day_out }
import ./trips
import ./testing/accounts { id_of, rename_to, signed_in }
import ./testing/actions {
  accepted, approved, closing_call, current, end_log, issued, issuing, read_odometer, set_rate,
  switching,
}
import ./testing/dates { august, december, march, november, october, september }
import ./testing/results { figures, report_file }
import ./testing/samples { forgot, leeds }

// The preview and the refusal have to agree.
fn missing(clerk: TestClient, month: YearMonth) -> List<Text> {
  page = clerk.send(Server.statements.show(month))
  :preview(preview) = page.stage else panic("it has been issued")
  expect page.lines.is_empty()
  expect clerk.send(issuing(clerk, month)) fails e
    and e.message == "The statement can't be issued: {preview.obstacles.join("; ")}."
  copy preview.obstacles
}

test "a month is issued once its cars have closed, once, and in its turn" with scenarios {
  set_time_limit(5m)
  play(() => {
    pool = open_autumn()
    Autumn { bo, cat, dee, golf, polo, .. } = pool
    pool.close(golf)
    expect missing(cat, october) == ["Polo hasn't closed October 2026"]
    expect missing(cat, march) == ["March 2027 isn't over yet"]

    pool.close(polo)
    (clerks, call) = ([copy cat, dee], issuing(cat, october))
    expect bo.send(Server.statements.show(october)) fails e and e.kind is :forbidden
    expect bo.send(call) fails e and e.kind is :forbidden
    replies = simulate(only: [], () => tasks.map_index(2, i => clerks[i].post_call(call)))
    winner = replies.find_where(reply => reply.status() == 200) else panic("both were refused")
    expect replies[1 - winner].contains("October 2026 has already been issued")
    expect cat.send(Server.statements.show(october)).stage is :issued(it)
      and it.clerk == ["Cat", "Dee"][winner]
    expect figures(cat, october) == ["Ann 27 405 0 405", "Bo 83 1095 0 1095"]
    expect missing(cat, december) == ["November 2026 has to be issued first"]
  })
}

test "each car needs a rate, which can't change once a statement has covered it" with scenarios {
  play(() => {
    Autumn { cat, golf, polo, .. } = closed_autumn(polo_rate: none)
    set_rate(cat, polo, november, 12)
    expect missing(cat, october) == ["Polo has no rate for October 2026"]
    set_rate(cat, polo, october, 0)
    expect issued(cat, october) == ["Ann 27 405 0 405", "Bo 83 495 0 495"]
    for month in [october, YearMonth { year: 2026, month: 9 }] {
      expect set_rate(cat, golf, month, 16) fails e
        and e.message == "A statement has covered October 2026 for Golf. Choose a later month."
    }

    set_rate(cat, golf, november, 25)
    expect issued(cat, november) == ["Ann 10 250 0 250"]
  })
}

test "amendments are charged once, before their month's statement or after it" with scenarios {
  is_late = each(true, false)
  play(() => {
    Autumn { ann, bo, cat, golf, write_off, anns_private, .. } = closed_autumn()
    (mileage, sheet) = (report_file(cat, october), cat.send(Server.sheets.show(golf, october)))
    if is_late { cat.send(issuing(cat, october)) }
    _ = approved(cat, ann, switching(anns_private, :business))
    _ = approved(cat, bo, Server.amendments.take_over(write_off, forgot(1133, 1163)))
    cat.send(Server.people.set_disabled(id_of(cat, "Bo"), true))
    if is_late {
      expect issued(cat, november) == ["Ann 10 200 -405 -205", "Bo 0 0 450 450"]
      expect figures(cat, october) == ["Ann 27 405 0 405", "Bo 83 1095 0 1095"]
    } else {
      expect issued(cat, october) == ["Bo 113 1545 0 1545"]
      expect issued(cat, november) == ["Ann 10 200 0 200"]
    }

    expect issued(cat, december).is_empty()
    expect report_file(cat, october) == mileage
    expect cat.send(Server.sheets.show(golf, october)).rows == sheet.rows
  })
}

test "a car that's added to an issued month is charged on the next statement" with scenarios {
  play(() => {
    pool = closed_autumn()
    Autumn { bo, cat, .. } = pool
    as_issued = issued(cat, october)
    details = CarDetails { name: "Van", plate: "V1", first_month: october, first_reading: 500 }
    van = cat.send(Server.cars.add(details))
    set_rate(cat, van, october, 30)
    _ = accepted(cat, bo, van, october, 500, 510, :private)
    expect missing(cat, november) == ["Van hasn't closed October 2026, November 2026"]
    pool.close(van, [october])
    expect missing(cat, november) == ["Van hasn't closed November 2026"]
    pool.close(van, [november])
    expect issued(cat, november) == ["Ann 10 200 0 200", "Bo 0 0 300 300"]
    expect figures(cat, october) == as_issued
    expect set_rate(cat, van, november, 31) fails e and e.kind is :invalid
  })
}

test "a car that comes back to the pool is charged for the months that it missed" with scenarios {
  play(() => {
    pool = open_autumn()
    Autumn { bo, cat, golf, polo, .. } = pool
    read_odometer(cat, polo, october, 1050)
    end_log(cat, polo, october)
    pool.close(polo, [october])
    pool.close(golf)
    for month in [october, november] { cat.send(issuing(cat, month)) }

    end_log(cat, polo, none)
    expect set_rate(cat, polo, october, 50) fails e and e.kind is :invalid
    set_rate(cat, polo, november, 50)
    _ = accepted(cat, bo, polo, november, 1050, 1053, :private)
    pool.close(polo, [november, december])
    expect issued(cat, december) == ["Bo 0 0 150 150"]
  })
}

test "figures that the clerk hasn't seen aren't issued" with scenarios {
  play(() => {
    Autumn { ann, bo, cat, dee, golf, anns_business, bos_private, .. } = closed_autumn()
    cat.send(issuing(cat, october))
    id = ann.send(switching(anns_business, :private))
    stale = issuing(cat, november)
    dee.send(Server.review.approve(id))
    expect cat.send(stale) fails e and e.code == "changed_elsewhere"

    stale_rate = issuing(cat, november)
    set_rate(dee, golf, november, 21)
    expect cat.send(stale_rate) fails e and e.code == "changed_elsewhere"
    set_rate(dee, golf, november, 20)

    // Neither of these changes a figure.
    fresh = issuing(cat, november)
    _ = bo.send(switching(bos_private, :business))
    rename_to(cat, "Ann", "Ann Lee")
    cat.send(fresh)
    expect figures(cat, november) == ["Ann Lee 10 200 1500 1700"]

    _ = approved(cat, ann, switching(anns_business, :business))
    expect issued(cat, december) == ["Ann Lee 0 0 -1500 -1500"]
  })
}

test "an approval that races with an issue is charged just once" with scenarios {
  set_time_limit(5m)
  play(() => {
    Autumn { ann, cat, dee, anns_business, .. } = closed_autumn()
    id = ann.send(switching(anns_business, :private))
    (clerks, calls) = ([copy cat, dee], [issuing(cat, october), Server.review.approve(id)])
    replies = simulate(only: [], () => tasks.map_index(2, i => clerks[i].post_call(calls[i])))
    if replies[0].status() == 200 {
      expect figures(cat, october)[0] == "Ann 27 405 0 405"
      expect issued(cat, november) == ["Ann 10 200 1500 1700"]
    } else {
      expect issued(cat, october)[0] == "Ann 127 1905 0 1905"
      expect issued(cat, november) == ["Ann 10 200 0 200"]
    }
  })
}

test "months before the first statement are never charged, and nor are their amendments"
    with scenarios {
  play(() => {
    Autumn { ann, bo, cat, write_off, anns_business, .. } = closed_autumn()
    _ = approved(cat, bo, Server.amendments.take_over(write_off, forgot(1133, 1173)))
    expect issued(cat, november) == ["Ann 10 200 0 200"]
    expect missing(cat, october)
      == ["Statements began in November 2026, so October 2026 is never charged"]
    _ = approved(cat, ann, switching(anns_business, :private))
    expect issued(cat, december).is_empty()
  })
}

fn not_before(month: Str) -> Text {
  "The first statement can't be before {month}, when the earliest car's log begins"
}

test "the first statement can't be before the earliest log" with scenarios, test_tabs {
  play(() => {
    OneCar { cat, golf, .. } = one_car()
    cat.send(closing_call(cat, golf, october))
    for month in [september, YearMonth { year: 2016, month: 10 }, YearMonth { year: 1, month: 1 }] {
      expect missing(cat, month) == [not_before("October 2026")]
      tab = cat.open_tab("/statements?month={month}")
      expect tab.texts(css(".obstacles li")) == [not_before("October 2026")]
      expect tab.is_disabled(css("main header button.primary")) and tab.count(css(".alert")) == 0
    }

    polo = cat.send(Server.cars.add(CarDetails { ..samples.polo(), first_month: september }))
    set_rate(cat, polo, september, 12)
    cat.send(closing_call(cat, polo, september))
    expect missing(cat, august) == [not_before("September 2026")]
    expect issued(cat, september).is_empty()
  })
}

test "there's no first statement without a car" with scenarios {
  play(() => {
    expect missing(signed_in("admin"), each(october, march))
      == ["There's no first statement until a car has been added"]
  })
}

// A log can move until it has closed a month, and one that had ended needs none for a statement.
test "the earliest log can't be moved past the first statement" with scenarios {
  play(() => {
    OneCar { cat, golf, .. } = one_car()
    end_log(cat, golf, october)
    cat.send(issuing(cat, november))
    ended = CarDetails { ..samples.golf(), first_month: october, last_month: october }
    moving = Server.cars.update(golf, Edit.of(ended, CarDetails {
      ..samples.golf(),
      first_month: december,
    }))

    expect cat.send(moving) fails e
      and e.message == "Statements began in November 2026, so a car's log has to begin by then."

    _ = cat.send(Server.cars.add(CarDetails { ..samples.polo(), first_month: november }))
    _ = cat.send(moving)
  })
}

test "miles at 0p get a line, and adjustments that come to nothing don't" with scenarios {
  play(() => {
    Autumn { bo, cat, golf, write_off, bos_private, .. } = closed_autumn()
    set_rate(cat, golf, november, 0)
    cat.send(issuing(cat, october))
    _ = approved(cat, bo, switching(bos_private, :business))
    _ = approved(cat, bo, Server.amendments.take_over(write_off, forgot(1133, 1166)))
    expect issued(cat, november) == ["Ann 10 0 0 0"]
  })
}

test "a clerk previews and issues a statement, and each driver then sees just their own line"
    with scenarios, test_tabs {
  play(() => {
    pool = open_autumn()
    Autumn { ann, bo, cat, golf, polo, anns_private, .. } = pool
    pool.close(golf)
    request = ann.send(switching(anns_private, :business))
    (tab, lines) = (cat.open_tab("/"), css(".bills tbody tr"))
    tab.click("Statements")
    tab.click("February 2027")
    tab.click("October 2026")
    expect tab.texts(css(".obstacles li")) == ["Polo hasn't closed October 2026"]
    expect tab.is_disabled("Issue October 2026") and tab.is_visible("1 request waiting")

    pool.close(polo)
    tab.reload()
    bos = "Golf, October 2026: 33 miles at 15p = £4.95 Polo, October 2026: 50 miles at 12p = £6.00 83 £10.95 £0.00 £10.95"
    expect tab.texts(lines)
      == ["Ann Golf, October 2026: 27 miles at 15p = £4.05 27 £4.05 £0.00 £4.05", "Bo {bos}"]
    expect bo.open_tab("/charges").is_visible("You haven't been charged for any miles.")
    tab.click("Issue October 2026")
    tab.click("Issue the statement")
    expect tab.is_visible("Cat issued this on Mar 1, 2027.")

    bos_tab = bo.open_tab("/")
    bos_tab.click("My charges")
    expect bos_tab.texts(lines) == ["October 2026 {bos}"]
    expect bo.send(Server.statements.mine()).map(line => line.driver) == ["Bo"]

    cat.send(Server.review.approve(request))
    tab.click("Statements")
    expect tab.count(css(".alert")) == 0
    tab.click("Issue November 2026")
    tab.click("Issue the statement")
    expect tab.address() == "/statements?month=2026-11"
    expect ann.open_tab("/charges").texts(lines) == [
      "November 2026 Golf, October 2026: -27 miles at 15p = -£4.05 Adjustment Golf, November 2026: 10 miles at 20p = £2.00 10 £2.00 -£4.05 Refund -£2.05",
      "October 2026 Golf, October 2026: 27 miles at 15p = £4.05 27 £4.05 £0.00 £4.05",
    ]
  })
}

test "a clerk is warned of what a first statement leaves out, and stopped if its figures change"
    with scenarios, test_tabs {
  play(() => {
    pool = open_autumn()
    Autumn { bo, cat, dee, golf, polo, .. } = pool
    trip = accepted(cat, bo, polo, november, 1050, 1060, :business)
    for car in [golf, polo] { pool.close(car) }
    tab = cat.open_tab("/statements?month=2026-11")
    warning =
      "October 2026 and earlier months will never be charged, and nor will their amendments."
    expect tab.has_text(css(".alert"), warning)
    tab.click("Issue November 2026")
    expect tab.has_text(css("dialog"), warning)

    _ = approved(dee, bo, switching(trip, :private))
    wait(each(0s, 15s))
    tab.click("Issue the statement")
    expect tab.screen().contains("changed since")
    expect cat.send(Server.statements.show(november)).stage is :preview(_)

    wait(15s)
    tab.click("Issue November 2026")
    tab.click("Issue the statement")
    expect tab.is_visible("Cat issued this on Mar 1, 2027.")
    expect figures(cat, november) == ["Ann 10 200 0 200", "Bo 10 120 0 120"]
  })
}

// Opens Ann's charges, after November has refunded the 120 miles that October charged her for.
fn open_refund() -> BrowserTab {
  DayOut { ann, cat, golf, trip, .. } = day_out()
  _ = ann.send(Server.trips.correct(trip.id, Edit.of(trip.details, leeds(1000, 1120, :private))))
  cat.send(Server.review.accept(Seen.of(current(ann, trip.id))))
  cat.send(closing_call(cat, golf, october))
  expect issued(cat, october) == ["Ann 120 1800 0 1800"]
  _ = approved(cat, ann, switching(trip.id, :business))
  cat.send(closing_call(cat, golf, november))
  expect issued(cat, november) == ["Ann 0 0 -1800 -1800"]
  ann.open_tab("/charges")
}

test "each of a refund's figures is one piece with its minus sign" with scenarios, test_tabs {
  play(() => {
    expect open_refund().texts(css("tbody tr:first-child .amount"))
      == ["-120 miles", "-£18.00", "£0.00", "-£18.00", "-£18.00"]
  })
}

// Where a line breaks depends on the font, so this tries the widths around a phone's 390 too.
test "no amount is broken across lines on a phone" with scenarios, test_tabs {
  browser_only()
  set_time_limit(2m)
  play(() => {
    tab = open_refund()
    for width in 320..=430 by 5 {
      tab.resize(width, 800)
      expect tab.bounding_boxes(css(".amount")).all(box => box.height < 25.0)
      expect not tab.overflows_horizontally(css("html"))
    }
  })
}
