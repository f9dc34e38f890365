import calls { Edit, Seen }
import tasks
import test_tabs { BrowserTab, browser_only, css }
import server/scenarios { TestClient, wait }
import ./amendments
import ./cars { CarDetails }
import ./main { play }
import ./people
import ./review
import ./sheets
import ./trips
import ./testing/accounts { id_of, rename_to, signed_in }
import ./testing/actions {
  accepted, approved, closing_call, current, end_log, issued, issuing, read_odometer, set_rate,
  switching,
}
import ./testing/dates { august, december, march, november, october, september }
import ./testing/office { Autumn, Office, closed_autumn, day_out, october_office, open_autumn }
import ./testing/results { figures, report_file }
import ./testing/samples { forgot, golf, leeds, polo }

// The preview and the refusal have to agree.
fn missing(clerk: TestClient, month: YearMonth) -> List<Text> {
  page = clerk.send(Server.statements.show(month))
  :preview(preview) = page.stage else panic("it has been issued")
  expect page.lines.is_empty()
  expect clerk.send(issuing(clerk, month)) fails e
    and e.message == "The statement can't be issued: {preview.obstacles.join("; ")}."
  copy preview.obstacles
}

test "a month is issued once its cars have closed, once, and in its turn" with scenarios {
  set_time_limit(5m)
  play(() => {
    pool = open_autumn()
    Autumn { clerk, bo, car, other_clerk, other_car, .. } = pool
    pool.close(car)
    expect missing(clerk, october) == ["Polo hasn't closed October 2026"]
    expect missing(clerk, march) == ["March 2027 isn't over yet"]

    pool.close(other_car)
    (clerks, call) = ([copy clerk, other_clerk], issuing(clerk, october))
    expect bo.send(Server.statements.show(october)) fails e and e.kind is :forbidden
    expect bo.send(call) fails e and e.kind is :forbidden
    replies = simulate(only: [], () => tasks.map_index(2, i => clerks[i].post_call(call)))
    winner = replies.find_where(reply => reply.status() == 200) else panic("both were refused")
    expect replies[1 - winner].contains("October 2026 has already been issued")
    expect clerk.send(Server.statements.show(october)).stage is :issued(it)
      and it.clerk == ["Cat", "Dee"][winner]
    expect figures(clerk, october) == ["Ann 27 405 0 405", "Bo 83 1095 0 1095"]
    expect missing(clerk, december) == ["November 2026 has to be issued first"]
  })
}

test "each car needs a rate, which can't change once a statement has covered it" with scenarios {
  play(() => {
    Autumn { clerk, car, other_car, .. } = closed_autumn(polo_rate: none)
    set_rate(clerk, other_car, november, 12)
    expect missing(clerk, october) == ["Polo has no rate for October 2026"]
    set_rate(clerk, other_car, october, 0)
    expect issued(clerk, october) == ["Ann 27 405 0 405", "Bo 83 495 0 495"]
    for month in [october, YearMonth { year: 2026, month: 9 }] {
      expect set_rate(clerk, car, month, 16) fails e
        and e.message == "A statement has covered October 2026 for Golf. Choose a later month."
    }

    set_rate(clerk, car, november, 25)
    expect issued(clerk, november) == ["Ann 10 250 0 250"]
  })
}

test "amendments are charged once, before their month's statement or after it" with scenarios {
  is_late = each(true, false)
  play(() => {
    Autumn { clerk, ann, bo, car, write_off, anns_private, .. } = closed_autumn()
    (mileage, sheet) = (report_file(clerk, october), clerk.send(Server.sheets.show(car, october)))
    if is_late { clerk.send(issuing(clerk, october)) }
    _ = approved(clerk, ann, switching(anns_private, :business))
    _ = approved(clerk, bo, Server.amendments.take_over(write_off, forgot(1133, 1163)))
    clerk.send(Server.people.set_disabled(id_of(clerk, "Bo"), true))
    if is_late {
      expect issued(clerk, november) == ["Ann 10 200 -405 -205", "Bo 0 0 450 450"]
      expect figures(clerk, october) == ["Ann 27 405 0 405", "Bo 83 1095 0 1095"]
    } else {
      expect issued(clerk, october) == ["Bo 113 1545 0 1545"]
      expect issued(clerk, november) == ["Ann 10 200 0 200"]
    }

    expect issued(clerk, december).is_empty()
    expect report_file(clerk, october) == mileage
    expect clerk.send(Server.sheets.show(car, october)).rows == sheet.rows
  })
}

test "a car that's added to an issued month is charged on the next statement" with scenarios {
  play(() => {
    pool = closed_autumn()
    Autumn { clerk, bo, .. } = pool
    as_issued = issued(clerk, october)
    details = CarDetails { name: "Van", plate: "V1", first_month: october, first_reading: 500 }
    van = clerk.send(Server.cars.add(details))
    set_rate(clerk, van, october, 30)
    _ = accepted(clerk, bo, van, october, 500, 510, :private)
    expect missing(clerk, november) == ["Van hasn't closed October 2026, November 2026"]
    pool.close(van, [october])
    expect missing(clerk, november) == ["Van hasn't closed November 2026"]
    pool.close(van, [november])
    expect issued(clerk, november) == ["Ann 10 200 0 200", "Bo 0 0 300 300"]
    expect figures(clerk, october) == as_issued
    expect set_rate(clerk, van, november, 31) fails e and e.kind is :invalid
  })
}

test "a car that comes back to the pool is charged for the months that it missed" with scenarios {
  play(() => {
    pool = open_autumn()
    Autumn { clerk, bo, car, other_car, .. } = pool
    read_odometer(clerk, other_car, october, 1050)
    end_log(clerk, other_car, october)
    pool.close(other_car, [october])
    pool.close(car)
    for month in [october, november] { clerk.send(issuing(clerk, month)) }

    end_log(clerk, other_car, none)
    expect set_rate(clerk, other_car, october, 50) fails e and e.kind is :invalid
    set_rate(clerk, other_car, november, 50)
    _ = accepted(clerk, bo, other_car, november, 1050, 1053, :private)
    pool.close(other_car, [november, december])
    expect issued(clerk, december) == ["Bo 0 0 150 150"]
  })
}

test "figures that the clerk hasn't seen aren't issued" with scenarios {
  play(() => {
    Autumn { clerk, ann, bo, car, other_clerk, anns_business, bos_private, .. } = closed_autumn()
    clerk.send(issuing(clerk, october))
    id = ann.send(switching(anns_business, :private))
    stale = issuing(clerk, november)
    other_clerk.send(Server.review.approve(id))
    expect clerk.send(stale) fails e and e.code == "changed_elsewhere"

    stale_rate = issuing(clerk, november)
    set_rate(other_clerk, car, november, 21)
    expect clerk.send(stale_rate) fails e and e.code == "changed_elsewhere"
    set_rate(other_clerk, car, november, 20)

    // Neither of these changes a figure.
    fresh = issuing(clerk, november)
    _ = bo.send(switching(bos_private, :business))
    rename_to(clerk, "Ann", "Ann Lee")
    clerk.send(fresh)
    expect figures(clerk, november) == ["Ann Lee 10 200 1500 1700"]

    _ = approved(clerk, ann, switching(anns_business, :business))
    expect issued(clerk, december) == ["Ann Lee 0 0 -1500 -1500"]
  })
}

test "an approval that races with an issue is charged just once" with scenarios {
  set_time_limit(5m)
  play(() => {
    Autumn { clerk, ann, other_clerk, anns_business, .. } = closed_autumn()
    id = ann.send(switching(anns_business, :private))
    (clerks, calls) =
      ([copy clerk, other_clerk], [issuing(clerk, october), Server.review.approve(id)])
    replies = simulate(only: [], () => tasks.map_index(2, i => clerks[i].post_call(calls[i])))
    if replies[0].status() == 200 {
      expect figures(clerk, october)[0] == "Ann 27 405 0 405"
      expect issued(clerk, november) == ["Ann 10 200 1500 1700"]
    } else {
      expect issued(clerk, october)[0] == "Ann 127 1905 0 1905"
      expect issued(clerk, november) == ["Ann 10 200 0 200"]
    }
  })
}

test "months before the first statement are never charged, and nor are their amendments"
    with scenarios {
  play(() => {
    Autumn { clerk, ann, bo, anns_business, write_off, .. } = closed_autumn()
    _ = approved(clerk, bo, Server.amendments.take_over(write_off, forgot(1133, 1173)))
    expect issued(clerk, november) == ["Ann 10 200 0 200"]
    expect missing(clerk, october)
      == ["Statements began in November 2026, so October 2026 is never charged"]
    _ = approved(clerk, ann, switching(anns_business, :private))
    expect issued(clerk, december).is_empty()
  })
}

fn not_before(month: Str) -> Text {
  "The first statement can't be before {month}, when the earliest car's log begins"
}

test "the first statement can't be before the earliest log" with scenarios, test_tabs {
  play(() => {
    Office { clerk, car, .. } = october_office()
    clerk.send(closing_call(clerk, car, october))
    for month in [september, YearMonth { year: 2016, month: 10 }, YearMonth { year: 1, month: 1 }] {
      expect missing(clerk, month) == [not_before("October 2026")]
      tab = clerk.open_tab("/statements?month={month}")
      expect tab.texts(css(".obstacles li")) == [not_before("October 2026")]
      expect tab.is_disabled(css("main header button.primary")) and tab.count(css(".alert")) == 0
    }

    other_car = clerk.send(Server.cars.add(CarDetails { ..polo(), first_month: september }))
    set_rate(clerk, other_car, september, 12)
    clerk.send(closing_call(clerk, other_car, september))
    expect missing(clerk, august) == [not_before("September 2026")]
    expect issued(clerk, september).is_empty()
  })
}

test "there's no first statement without a car" with scenarios {
  play(() => {
    expect missing(signed_in("admin"), each(october, march))
      == ["There's no first statement until a car has been added"]
  })
}

// A log can move until it has closed a month, and one that had ended needs none for a statement.
test "the earliest log can't be moved past the first statement" with scenarios {
  play(() => {
    Office { clerk, car, .. } = october_office()
    end_log(clerk, car, october)
    clerk.send(issuing(clerk, november))
    ended = CarDetails { ..golf(), first_month: october, last_month: october }
    moving = Server.cars.update(car, Edit.of(ended, CarDetails { ..golf(), first_month: december }))

    expect clerk.send(moving) fails e
      and e.message == "Statements began in November 2026, so a car's log has to begin by then."

    _ = clerk.send(Server.cars.add(CarDetails { ..polo(), first_month: november }))
    _ = clerk.send(moving)
  })
}

test "miles at 0p get a line, and adjustments that come to nothing don't" with scenarios {
  play(() => {
    Autumn { clerk, bo, car, bos_private, write_off, .. } = closed_autumn()
    set_rate(clerk, car, november, 0)
    clerk.send(issuing(clerk, october))
    _ = approved(clerk, bo, switching(bos_private, :business))
    _ = approved(clerk, bo, Server.amendments.take_over(write_off, forgot(1133, 1166)))
    expect issued(clerk, november) == ["Ann 10 0 0 0"]
  })
}

test "a clerk previews and issues a statement, and each driver then sees just their own line"
    with scenarios, test_tabs {
  play(() => {
    pool = open_autumn()
    Autumn { clerk, ann, bo, car, other_car, anns_private, .. } = pool
    pool.close(car)
    request = ann.send(switching(anns_private, :business))
    (tab, lines) = (clerk.open_tab("/"), css(".bills tbody tr"))
    tab.click("Statements")
    tab.click("February 2027")
    tab.click("October 2026")
    expect tab.texts(css(".obstacles li")) == ["Polo hasn't closed October 2026"]
    expect tab.is_disabled("Issue October 2026") and tab.is_visible("1 request waiting")

    pool.close(other_car)
    tab.reload()
    bos = "Golf, October 2026: 33 miles at 15p = £4.95 Polo, October 2026: 50 miles at 12p = £6.00 83 £10.95 £0.00 £10.95"
    expect tab.texts(lines)
      == ["Ann Golf, October 2026: 27 miles at 15p = £4.05 27 £4.05 £0.00 £4.05", "Bo {bos}"]
    expect bo.open_tab("/charges").is_visible("You haven't been charged for any miles.")
    tab.click("Issue October 2026")
    tab.click("Issue the statement")
    expect tab.is_visible("Cat issued this on Mar 1, 2027.")

    bos_tab = bo.open_tab("/")
    bos_tab.click("My charges")
    expect bos_tab.texts(lines) == ["October 2026 {bos}"]
    expect bo.send(Server.statements.mine()).map(line => line.driver) == ["Bo"]

    clerk.send(Server.review.approve(request))
    tab.click("Statements")
    expect tab.count(css(".alert")) == 0
    tab.click("Issue November 2026")
    tab.click("Issue the statement")
    expect tab.address() == "/statements?month=2026-11"
    expect ann.open_tab("/charges").texts(lines) == [
      "November 2026 Golf, October 2026: -27 miles at 15p = -£4.05 Adjustment Golf, November 2026: 10 miles at 20p = £2.00 10 £2.00 -£4.05 Refund -£2.05",
      "October 2026 Golf, October 2026: 27 miles at 15p = £4.05 27 £4.05 £0.00 £4.05",
    ]
  })
}

test "a clerk is warned of what a first statement leaves out, and stopped if its figures change"
    with scenarios, test_tabs {
  play(() => {
    pool = open_autumn()
    Autumn { clerk, bo, car, other_clerk, other_car, .. } = pool
    trip = accepted(clerk, bo, other_car, november, 1050, 1060, :business)
    for id in [car, other_car] { pool.close(id) }
    tab = clerk.open_tab("/statements?month=2026-11")
    warning =
      "October 2026 and earlier months will never be charged, and nor will their amendments."
    expect tab.has_text(css(".alert"), warning)
    tab.click("Issue November 2026")
    expect tab.has_text(css("dialog"), warning)

    _ = approved(other_clerk, bo, switching(trip, :private))
    wait(each(0s, 15s))
    tab.click("Issue the statement")
    expect tab.screen().contains("changed since")
    expect clerk.send(Server.statements.show(november)).stage is :preview(_)

    wait(15s)
    tab.click("Issue November 2026")
    tab.click("Issue the statement")
    expect tab.is_visible("Cat issued this on Mar 1, 2027.")
    expect figures(clerk, november) == ["Ann 10 200 0 200", "Bo 10 120 0 120"]
  })
}

// Opens Ann's charges, after November has refunded the 120 miles that October charged her for.
fn open_refund() -> BrowserTab {
  (Office { clerk, ann, car, .. }, trip) = day_out()
  _ = ann.send(Server.trips.correct(trip.id, Edit.of(trip.details, leeds(1000, 1120, :private))))
  clerk.send(Server.review.accept(Seen.of(current(ann, trip.id))))
  clerk.send(closing_call(clerk, car, october))
  expect issued(clerk, october) == ["Ann 120 1800 0 1800"]
  _ = approved(clerk, ann, switching(trip.id, :business))
  clerk.send(closing_call(clerk, car, november))
  expect issued(clerk, november) == ["Ann 0 0 -1800 -1800"]
  ann.open_tab("/charges")
}

test "each of a refund's figures is one piece with its minus sign" with scenarios, test_tabs {
  play(() => {
    expect open_refund().texts(css("tbody tr:first-child .amount"))
      == ["-120 miles", "-£18.00", "£0.00", "-£18.00", "-£18.00"]
  })
}

// Where a line breaks depends on the font, so this tries the widths around a phone's 390 too.
test "no amount is broken across lines on a phone" with scenarios, test_tabs {
  browser_only()
  set_time_limit(2m)
  play(() => {
    tab = open_refund()
    for width in 320..=430 by 5 {
      tab.resize(width, 800)
      expect tab.bounding_boxes(css(".amount")).all(box => box.height < 25.0)
      expect not tab.overflows_horizontally(css("html"))
    }
  })
}

test "a statement's lines start in order of today's names" with scenarios, test_tabs {
  play(() => {
    Autumn { clerk, .. } = closed_autumn()
    rename_to(clerk, each("Ann", "Bo"), "Zed")
    names = clerk.open_tab("/statements?month=2026-10").texts(css(".bills tbody td:first-child"))
    expect names is ["Ann" | "Bo", "Zed"]
  })
}
