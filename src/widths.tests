// Whether statuses and buttons are in view. These tests measure the page, so they run in Chromium.
import calls { Edit, Seen }
import test_tabs { BrowserTab, css, role }
import server/scenarios
import ../share/trip { Usage }
import ./amendments { TakeoverDetails }
import ./cars { CarDetails }
import ./main { play }
import ./months { WriteOffDetails }
import ./review
import ./testing/accounts { rename_to }
import ./testing/actions { accepted, approved, closing_call, logged, read_odometer, switching }
import ./testing/dates { november, october }
import ./testing/office { Office, october_office }
import ./testing/samples { drive, forgot, garage, golf }

// A table that scrolls sideways is as wide as the page's column, and not the window.
fn is_in_view(tab: BrowserTab, target: Str) -> Bool {
  page = tab.bounding_box(css("main"))
  not tab.overflows_horizontally(css("html"))
    and tab.bounding_boxes(target)
      .all(it => page.x <= it.x and it.x + it.width <= page.x + page.width)
}

// A cell cuts off what spills from its left, which doesn't count as overflowing.
fn buttons_fit_their_cells(tab: BrowserTab) -> Bool {
  (buttons, cells) = (css(".row-actions > button"), css(".row-actions:has(> button)"))
  if tab.count(buttons) == 0 { return true }
  boxes = tab.bounding_boxes(cells)
  tab.bounding_boxes(buttons)
    .all(button => boxes.any(it => it.overlaps(button) and it.x <= button.x))
}

test "a long note or reason doesn't push a status or a button out of sight"
    with scenarios, test_tabs {
  set_time_limit(3m)
  play(() => {
    Office { clerk, ann, bo, car } = october_office()
    long = "w".repeat(200)
    closed_trip = accepted(clerk, ann, car, october, 1000, 1100, :private)
    read_odometer(clerk, car, october, 1200)
    write_off = clerk.send(Server.months.write_off(car, october, garage(1100, 1200)))
    clerk.send(closing_call(clerk, car, october))
    _ = approved(clerk, ann, switching(closed_trip, :business))
    _ = logged(ann, car, drive(1200, 1300, on: november.first_day(), note: long))
    takeover = TakeoverDetails { ..forgot(1100, 1200), reason: long }
    _ = bo.send(Server.amendments.take_over(write_off, takeover))

    (statuses, withdraw) = (css("td .status"), "Withdraw 1,100 to 1,200")
    screens: List<(BrowserTab, List<Text>)> = [
      (
        clerk.open_tab("/review"),
        ["Accept 1,200 to 1,300", "Approve 1,100 to 1,200", "Decline 1,100 to 1,200"],
      ),
      (
        ann.open_tab("/trips"),
        [statuses, "Switch 1,000 to 1,100 to private", "More for 1,200 to 1,300"],
      ),
      (bo.open_tab("/trips"), [statuses, withdraw]),
      (bo.open_tab("/cars/{car}/2026-10"), [statuses, withdraw]),
    ]

    for (tab, targets) in screens {
      for width in [390, 800, 1280] {
        tab.resize(width, 800)
        for target in targets { expect is_in_view(tab, target) }
        expect tab.has_text(css("td"), long) and not tab.overflows_horizontally(css("td"))
      }
    }
  })
}

// Has a trip and a request in every state, for a driver and for a clerk, with six-digit readings.
// All that can be typed is as long as it's allowed to be, and is made of `piece`.
fn crowded_pool(piece: Str) -> Office {
  pool = october_office()
  Office { clerk, ann, car, .. } = pool
  text = piece.repeat(200 / piece.size)
  saved = CarDetails { ..golf(), first_month: october }
  renamed = CarDetails { ..saved, name: text[..40], plate: text[..12], first_reading: 100_000 }
  _ = clerk.send(Server.cars.update(car, Edit.of(saved, renamed)))
  read_odometer(clerk, car, october, 500_000)
  details = WriteOffDetails { start: 300_000, end: 500_000, reason: text }
  write_off = clerk.send(Server.months.write_off(car, october, details))
  drivers = [copy ann, copy clerk]
  closed_trips = [
    accepted(clerk, ann, car, october, 100_000, 200_000, :private),
    accepted(clerk, clerk, car, october, 200_000, 300_000, :business),
  ]

  clerk.send(closing_call(clerk, car, october))
  for i, driver in drivers {
    _ = approved(clerk, driver, Server.amendments.switch(closed_trips[i], Usage.all[i], text))
    requests = [0, 1, 2].map(n => {
      from = 300_000 + (i * 3 + n) * 20_000
      asked = TakeoverDetails { ..forgot(from, from + 20_000), reason: text }
      driver.send(Server.amendments.take_over(write_off, asked))
    })

    clerk.send(Server.review.approve(requests[0]))
    clerk.send(Server.review.decline(requests[1], text))
    trips = [600_000, 700_000, 800_000].map(from => {
      logged(driver, car, drive(from + i, from + 100_000, on: november.last_day(), note: text))
    })

    clerk.send(Server.review.return_trip(Seen.of(trips[0]), text))
    if i == 0 { clerk.send(Server.review.accept(Seen.of(trips[1]))) }
  }

  for name in ["Ann", "Cat"] { rename_to(clerk, name, name + text[..97]) }
  pool
}

test "whatever was typed, each list of trips or requests fits any window from 390 pixels up"
    with scenarios, test_tabs {
  set_time_limit(10m)
  piece = each("W", "Way ")
  play(() => {
    Office { clerk, ann, car, .. } = crowded_pool(piece)
    both: List<Text> = ["/", "/trips", "/cars/{car}/2026-10", "/cars/{car}/2026-11"]
    for (user, addresses) in [(ann, both), (clerk, both + ["/review"])] {
      tab = user.open_tab("/")
      for address in addresses {
        tab.visit(address)
        if address == "/trips" {
          tab.click("Columns")
          tab.click(role(:checkbox, "Month"))
          tab.press("escape")
        }

        // Layouts change at multiples of 16, and are tightest just after.
        for width in List.filled_by(67, i => max(390, 385 + i * 16)) + [2560] {
          tab.resize(width, 800)
          expect is_in_view(tab, css("main :is(.status, .row-actions button, li button)"))
          expect not tab.overflows_horizontally(css("main :is(td, li, .list small, .listing)"))
          expect buttons_fit_their_cells(tab)
        }
      }
    }
  })
}

test "a long name leaves a decision's form in view on a phone" with scenarios, test_tabs {
  set_time_limit(3m)
  play(() => {
    tab = crowded_pool("W").clerk.open_tab("/review")
    tab.resize(390, 800)
    openings: List<List<Text>> = [
      ["More for 800,000 to 900,000", "Return"],
      ["More for 800,001 to 900,000", "Correct"],
      ["Decline 340,000 to 360,000"],
    ]
    for clicks in openings {
      for target in clicks { tab.click(target) }
      expect is_in_view(tab, css("dialog button")) and not tab.overflows_horizontally(css("dialog"))
      tab.click("Cancel")
    }
  })
}
