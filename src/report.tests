import calls { Seen }
import test_tabs { css }
import server/scenarios { anonymous }
import ./cars
import ./main { play }
import ./months
import ./review
import ./testing/accounts { rename_to }
import ./testing/actions { closing_call, logged }
import ./testing/dates { february, march }
import ./testing/office { Office, open_office }
import ./testing/results { report_file }
import ./testing/samples { drive, garage, polo }

// The Polo is closed, and the Golf has a gap and an overlap. The last two trips shouldn't count.
fn busy_february() -> Office {
  Office { clerk, ann, bo, car } = open_office()
  other_car = clerk.send(Server.cars.add(polo()))
  clerk.send(Server.review.accept(Seen.of(logged(ann, other_car, drive(1005, 1025, :private)))))
  _ = clerk.send(Server.months.write_off(other_car, february, garage(1000, 1005)))
  clerk.send(closing_call(clerk, other_car))
  _ = logged(ann, car, drive(1010, 1040, note: "=1+1"))
  _ = logged(bo, car, drive(1037, 1100))
  _ = logged(bo, car, drive(1100, 1200, on: march.first_day()))
  clerk.send(Server.review.return_trip(Seen.of(logged(bo, car, drive(1000, 1010))), "No"))
  Office { clerk, ann, bo, car }
}

test "the report adds up last month by driver and by car" with scenarios, test_tabs {
  play(() => {
    tab = busy_february().clerk.open_tab("/report")
    expect tab.has_text(css("hgroup"), "1 of 2 cars closed")
    expect tab.texts(css(".legend dd")) == ["93 mi", "20 mi", "5 mi", "10 mi", "3 mi"]
    expect tab.texts(css(".by-driver tbody tr")) == ["Bo 1 63 0 63 63", "Ann 2 30 20 50 30"]
    expect tab.texts(css(".by-car tbody tr"))
      == ["Golf 93 0 0 10 3 100 Open", "Polo 0 20 5 0 0 25 Closed"]

    tab.click("February 2027")
    tab.click("March 2027")
    expect tab.texts(css(".by-driver tbody tr")) == ["Bo 1 100 0 100 100"]
  })
}

test "only a clerk can download a month, and a note can't run as a formula" with scenarios {
  play(() => {
    Office { clerk, ann, .. } = busy_february()
    expect ann.get("/downloads/2027-02").status() == 403
    expect anonymous().get("/downloads/2027-02").status() == 401
    expect clerk.get("/downloads/2027-02").body.replace(`"`, "").lines()[1..] == [
      "Golf,AB12 CDE,1000,1010,10,Unclaimed,,,,,",
      "Golf,AB12 CDE,1010,1040,30,Business,2027-02-10,Ann,Waiting,'=1+1,ann@example.com",
      "Golf,AB12 CDE,1037,1040,-3,Logged twice,,,,,",
      "Golf,AB12 CDE,1037,1100,63,Business,2027-02-10,Bo,Waiting,,bo@example.com",
      "Polo,XY34 ZZZ,1000,1005,5,Written off,,,,Garage,",
      "Polo,XY34 ZZZ,1005,1025,20,Private,2027-02-10,Ann,Accepted,,ann@example.com",
    ]
  })
}

test "nothing that a driver types can add a line to the file, or move a column" with scenarios {
  play(() => {
    Office { clerk, ann, car, .. } = open_office()
    (name, note) = (`Lee, Ann "Annie"`, "x\"\r\nGolf,AB12 CDE,1040,1900,860,Business")
    rename_to(clerk, "Ann", name)
    _ = logged(ann, car, drive(1000, 1040, :private, note: note))
    expect report_file(clerk, february)[1..] == [
      [
        "Golf",
        "AB12 CDE",
        "1000",
        "1040",
        "40",
        "Private",
        "2027-02-10",
        name,
        "Waiting",
        note,
        "ann@example.com",
      ],
    ]
  })
}

test "payroll can tell who drove, even if two names look alike" with scenarios {
  play(() => {
    Office { clerk, bo, car, .. } = open_office()
    clerk.send(Server.review.accept(Seen.of(logged(bo, car, drive(1000, 1040, :private)))))
    clerk.send(closing_call(clerk, car))

    // That's a Cyrillic A.
    rename_to(clerk, "Bo", "\u{410}nn")
    expect report_file(clerk, february)[1].has("bo@example.com")
  })
}

test "a month with no miles gives a file with just its headings" with scenarios {
  play(() => {
    expect report_file(open_office().clerk, february).map(line => line.join(","))
      == ["Car,Plate,Start,End,Miles,Kind,Date,Driver,Status,Note,Email"]
  })
}

// A strip is left out, since it only draws the rows that a sheet lists.
test "no screen has a tooltip that the keyboard can't reach" with scenarios, test_tabs {
  play(() => {
    Office { clerk, ann, .. } = busy_february()
    var screens: List<Text> = [
      "/", "/trips", "/review", "/report", "/people", "/account", "/statements", "/charges",
    ]
    screens += clerk.send(Server.report.show(february)).cars
      .map(car => "/cars/{car.car_id}/2027-02")
    for user in [clerk, ann] {
      for screen in screens {
        tab = user.open_tab(screen)
        reachable =
          css(`[data-tip][tabindex="0"], a[data-tip], button[data-tip], .strip [data-tip]`)
        expect tab.count(css("[data-tip]")) == tab.count(reachable)
        tab.close()
      }
    }
  })
}
