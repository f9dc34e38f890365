// Whether statuses and buttons are in view. These tests measure the page, so they run in Chromium.
import test_tabs { BrowserTab, css }
import server/scenarios
import ./amendments { TakeoverDetails, forgot, switching }
import ./autumn { OneCar, accepted, one_car }
import ./cars { november, october }
import ./closing { closing_call }
import ./main { play }
import ./months { garage, read_odometer }
import ./office { drive, logged }
import ./statements { approved }

// A table that scrolls sideways is as wide as the page's column, and not the window.
fn is_in_view(tab: BrowserTab, target: Str) -> Bool {
  page = tab.bounding_box(css("main"))
  not tab.overflows_horizontally(css("html"))
    and tab.bounding_boxes(target)
      .all(it => page.x <= it.x and it.x + it.width <= page.x + page.width)
}

test "a long note or reason doesn't push a status or a button out of sight"
    with scenarios, test_tabs {
  set_time_limit(3m)
  play(() => {
    OneCar { ann, bo, cat, golf } = one_car()
    long = "w".repeat(200)
    closed_trip = accepted(cat, ann, golf, october, 1000, 1100, :private)
    read_odometer(cat, golf, october, 1200)
    write_off = cat.send(Server.months.write_off(golf, october, garage(1100, 1200)))
    cat.send(closing_call(cat, golf, october))
    _ = approved(cat, ann, switching(closed_trip, :business))
    _ = logged(ann, golf, drive(1200, 1300, on: november.first_day(), note: long))
    takeover = TakeoverDetails { ..forgot(1100, 1200), reason: long }
    _ = bo.send(Server.amendments.take_over(write_off, takeover))

    (statuses, withdraw) = (css("td .status"), "Withdraw 1,100 to 1,200")
    screens: List<(BrowserTab, List<Text>)> = [
      (
        cat.open_tab("/review"),
        ["Accept 1,200 to 1,300", "Approve 1,100 to 1,200", "Decline 1,100 to 1,200"],
      ),
      (
        ann.open_tab("/trips"),
        [statuses, "Switch 1,000 to 1,100 to private", "More for 1,200 to 1,300"],
      ),
      (bo.open_tab("/trips"), [statuses, withdraw]),
      (bo.open_tab("/cars/{golf}/2026-10"), [statuses, withdraw]),
    ]

    for (tab, targets) in screens {
      for width in [390, 800, 1280] {
        tab.resize(width, 800)
        for target in targets { expect is_in_view(tab, target) }
        expect tab.has_text(css("td"), long) and not tab.overflows_horizontally(css("td"))
      }
    }
  })
}
