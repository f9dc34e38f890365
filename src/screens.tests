// What several screens share: the menu of months, empty tables and dialogs.
import test_tabs { BrowserTab, css, role }
import server/scenarios
import ./main { play }
import ./testing/actions { accepted, closing_call, issuing, logged }
import ./testing/dates { november, october }
import ./testing/office { Office, october_office, open_office }
import ./testing/samples { drive }

// Opens the menu whose button shows this month, and returns the months that it offers.
fn months_offered(tab: BrowserTab, shown: Str) -> List<Text> {
  tab.click(role(:button, shown))
  months = tab.texts(role(:menuitem))
  tab.press("escape")
  months
}

test "Report and Statements open at last month, until the statements have a turn of their own"
    with scenarios, test_tabs {
  play(() => {
    Office { clerk, car, .. } = october_office()
    for month in [october, november] { clerk.send(closing_call(clerk, car, month)) }
    all: List<Text> = [
      "March 2027", "February 2027", "January 2027", "December 2026", "November 2026",
      "October 2026",
    ]
    for address in ["/report", "/statements"] {
      expect months_offered(clerk.open_tab(address), "February 2027") == all
    }

    clerk.send(issuing(clerk, november))
    expect months_offered(clerk.open_tab("/statements"), "December 2026")
      == ["December 2026", "November 2026"]
    expect months_offered(clerk.open_tab("/report"), "February 2027") == all
  })
}

test "a sheet's menu leads to each of its car's months" with scenarios, test_tabs {
  play(() => {
    Office { ann, car, .. } = open_office()
    tab = ann.open_tab("/cars/{car}/2027-02")
    expect months_offered(tab, "February 2027") == ["March 2027", "February 2027"]
    tab.click("February 2027")
    tab.click("March 2027")
    expect tab.address() == "/cars/{car}/2027-03"
  })
}

test "each table says why it's empty" with scenarios, test_tabs {
  play(() => {
    Office { clerk, ann, car, .. } = october_office()
    trips = ann.open_tab("/trips")
    expect trips.is_visible("You haven't logged a trip yet. Start from a car.")
    expect trips.count(css("main h2")) == 0
    expect clerk.open_tab("/report?month=2026-10").is_visible("Nobody logged a trip in this month.")
    expect clerk.open_tab("/report?month=2026-09")
      .is_visible("No car was in the pool in this month.")
    clerk.send(closing_call(clerk, car, october))
    expect clerk.open_tab("/statements?month=2026-10")
      .is_visible("Nobody has private miles or adjustments this month.")
  })
}

test "Cancel closes each of a sheet's dialogs, and saves nothing" with scenarios, test_tabs {
  play(() => {
    Office { clerk, ann, car, .. } = october_office()
    _ = logged(ann, car, drive(1040, 1100, on: october.first_day()))
    tab = clerk.open_tab("/cars/{car}/2026-10")
    dialogs: List<(List<Text>, Text, Text)> = [
      (["Claim the gap from 1,000 to 1,040"], "Note", "Leeds"),
      (["Write off the gap from 1,000 to 1,040"], "Reason", "Garage"),
      (["More for 1,040 to 1,100", "Return"], "Reason", "Really?"),
      (["Enter a reading"], "Reading", "1200"),
      (["Set a rate"], "Pence a private mile", "20"),
    ]

    for (clicks, field, text) in dialogs {
      for target in clicks { tab.click(target) }
      tab.type(field, text)
      tab.click("Cancel")
      expect tab.count(css("dialog[open]")) == 0
    }

    tab.reload()
    expect tab.texts(css(".chain .title")) == ["40 miles unclaimed", "Ann · 60 miles, business"]
    expect tab.texts(css(".chain .status")) == ["Waiting"]
    expect tab.attribute(css(".ends > div:last-child .odometer"), "aria-label")
      == "Odometer: 1,100 miles"
    expect tab.is_visible("15p a private mile")
  })
}

test "the form for a trip says where the open miles begin" with scenarios, test_tabs {
  play(() => {
    Office { clerk, ann, car, .. } = october_office()
    _ = accepted(clerk, ann, car, october, 1000, 1100, :business)
    clerk.send(closing_call(clerk, car, october))
    tab = ann.open_tab("/cars/{car}/2026-11")
    tab.click("Log a trip")
    expect tab.texts(css(".fit p")) == ["The log ends at 1,100. I started there"]
    tab.type("Start reading", "1090")
    expect tab.texts(css(".fit p")) == ["Now enter the reading when you parked."]
    tab.type("End reading", "1150")
    expect tab.texts(css(".fit p")) == ["60 miles", "Trips can only start from 1,100."]
  })
}
