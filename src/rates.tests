import test_tabs { css }
import server/scenarios
import ./main { play }
import ./sheets
import ./testing/actions { set_rate }
import ./testing/dates { december, february, january, november, october }
import ./testing/office { Autumn, open_autumn }

test "a rate lasts until the car's next one, and setting its month again replaces it"
    with scenarios {
  play(() => {
    Autumn { clerk, ann, car, other_car, .. } = open_autumn(polo_rate: none)
    set_rate(clerk, car, february, 999)
    set_rate(clerk, car, november, 0)
    set_rate(clerk, other_car, january, 7)
    months = [october, november, december, january, february]
    expect months.map(month => ann.send(Server.sheets.show(car, month)).rate) == [15, 0, 0, 0, 999]
    expect months.map(month => ann.send(Server.sheets.show(other_car, month)).rate)
      == [none, none, none, 7, 7]
    expect set_rate(clerk, "no car", october, 1) fails e and e.kind is :not_found
  })
}

test "a clerk sets a rate in whole pence, and a driver can only read it" with scenarios, test_tabs {
  play(() => {
    Autumn { clerk, ann, other_car, .. } = open_autumn(polo_rate: none)
    tab = clerk.open_tab("/cars/{other_car}/2026-10")
    tab.click("Set a rate")
    for wrong in ["1000", "12.5", "-1"] {
      tab.type("Pence a private mile", wrong)
      tab.click("Save the rate")
      expect tab.is_visible("Save the rate") and tab.is_visible("This month has no rate yet.")
    }

    tab.type("Pence a private mile", "12")
    tab.click("Save the rate")
    tab.click("Set a rate")
    tab.type("Pence a private mile", "14")
    tab.type("From", "June 2027")
    tab.click("Save the rate")
    tab.click("Set a rate")
    expect tab.texts(css(".rates li")) == ["12p from October 2026", "14p from June 2027"]

    expect set_rate(ann, other_car, october, 1) fails e and e.kind is :forbidden
    expect ann.open_tab("/cars/{other_car}/2026-11").texts(css(".rate"))
      == ["Rate 12p a private mile"]
  })
}

test "the server refuses a rate that the form wouldn't send" with scenarios {
  play(() => {
    Autumn { clerk, other_car, .. } = open_autumn()
    for (rate, status) in [("999", 200), ("1000", 400), ("12.5", 400), ("-1", 400)] {
      body = `{"car_id":"` + other_car + `","change":{"from":"2026-10","rate":` + rate + "}}"
      expect clerk.post("/_calls/rates/set", body).status() == status
    }

    expect clerk.send(Server.sheets.show(other_car, october)).rate == 999
  })
}
