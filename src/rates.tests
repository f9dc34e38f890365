import test_tabs { css }
import server/scenarios
import ./autumn { Autumn, open_autumn }
import ./main { play }
import ./sheets
import ./testing/actions { set_rate }
import ./testing/dates { december, february, january, november, october }

test "a rate lasts until the car's next one, and setting its month again replaces it"
    with scenarios {
  play(() => {
    Autumn { ann, cat, golf, polo, .. } = open_autumn(polo_rate: none)
    set_rate(cat, golf, february, 999)
    set_rate(cat, golf, november, 0)
    set_rate(cat, polo, january, 7)
    months = [october, november, december, january, february]
    expect months.map(month => ann.send(Server.sheets.show(golf, month)).rate) == [15, 0, 0, 0, 999]
    expect months.map(month => ann.send(Server.sheets.show(polo, month)).rate)
      == [none, none, none, 7, 7]
    expect set_rate(cat, "no car", october, 1) fails e and e.kind is :not_found
  })
}

test "a clerk sets a rate in whole pence, and a driver can only read it" with scenarios, test_tabs {
  play(() => {
    Autumn { ann, cat, polo, .. } = open_autumn(polo_rate: none)
    tab = cat.open_tab("/cars/{polo}/2026-10")
    tab.click("Set a rate")
    for wrong in ["1000", "12.5", "-1"] {
      tab.type("Pence a private mile", wrong)
      tab.click("Save the rate")
      expect tab.is_visible("Save the rate") and tab.is_visible("This month has no rate yet.")
    }

    tab.type("Pence a private mile", "12")
    tab.click("Save the rate")
    tab.click("Set a rate")
    tab.type("Pence a private mile", "14")
    tab.type("From", "June 2027")
    tab.click("Save the rate")
    tab.click("Set a rate")
    expect tab.texts(css(".rates li")) == ["12p from October 2026", "14p from June 2027"]

    expect set_rate(ann, polo, october, 1) fails e and e.kind is :forbidden
    expect ann.open_tab("/cars/{polo}/2026-11").texts(css(".rate")) == ["Rate 12p a private mile"]
  })
}

test "the server refuses a rate that the form wouldn't send" with scenarios {
  play(() => {
    Autumn { cat, polo, .. } = open_autumn()
    for (rate, status) in [("999", 200), ("1000", 400), ("12.5", 400), ("-1", 400)] {
      body = `{"car_id":"` + polo + `","change":{"from":"2026-10","rate":` + rate + "}}"
      expect cat.post("/_calls/rates/set", body).status() == status
    }

    expect cat.send(Server.sheets.show(polo, october)).rate == 999
  })
}
