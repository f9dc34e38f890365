// The example in README.md, step by step. Keep the two alike.
import test_tabs { css, open_tab }
import server/scenarios
import ./main { play }
import ./testing/accounts { sign_in_by_form, signed_in }
import ./testing/dates { february }
import ./testing/results { payroll_file }

test "a first month goes from an empty start to its statement" with scenarios, test_tabs {
  play(() => {
    tab = open_tab("/")
    sign_in_by_form(tab, "admin", "a-password")
    tab.click("Add a car")
    tab.type("Name", "Golf")
    tab.type("Plate", "AB12 CDE")
    tab.type("Its log starts in", "February 2027")
    tab.type("Opening reading", "1000")
    tab.click("Add the car")

    for (button, from, to, usage) in [
      ("Log a trip in Golf", 1000, 1040, "Business"),
      ("Log a trip", 1070, 1100, "Private"),
    ] {
      tab.click(button)
      tab.type("Start reading", "{from}")
      tab.type("End reading", "{to}")
      tab.type("Date", "2027-02-10")
      tab.click(usage)
      tab.click("Log the trip")
    }

    expect tab.texts(css(".chain .title"))
      == ["Admin · 40 miles, business", "30 miles unclaimed", "Admin · 30 miles, private"]
    tab.click("Claim the gap from 1,040 to 1,070")
    tab.click("Private")
    tab.click("Claim these miles")
    expect tab.texts(css(".legend dd")) == ["40 mi", "60 mi", "0 mi", "0 mi", "0 mi"]

    for readings in ["1,000 to 1,040", "1,040 to 1,070", "1,070 to 1,100"] {
      tab.click("Accept {readings}")
    }

    tab.click("Close February 2027")
    expect tab.is_visible("This locks 100 miles, up to 1,100. It can't be undone.")
    tab.click("Close the month")
    tab.click("Set a rate")
    tab.type("Pence a private mile", "15")
    tab.click("Save the rate")

    tab.click("Statements")
    expect tab.texts(css(".bills tbody tr"))
      == ["Admin Golf, February 2027: 60 miles at 15p = £9.00 60 £9.00 £0.00 £9.00"]
    tab.click("Issue February 2027")
    tab.click("Issue the statement")
    expect payroll_file(signed_in("admin"), february)
      == ["2027-02, Admin, admin@example.com, 60, 9.00, 0.00, 9.00"]
  })
}
