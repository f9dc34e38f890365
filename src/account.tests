import test_tabs { css, open_tab }
import server/scenarios
import ./cars { CarDetails }
import ./main { play }
import ./people
import ./testing/accounts { invited, joined, sign_in_by_form, signed_in }
import ./testing/actions { logged }
import ./testing/office { Office, open_office }
import ./testing/results { outline }
import ./testing/samples { drive, golf }

test "signing in takes the right password, which its owner can change" with scenarios, test_tabs {
  play(() => {
    (_, tab) = (joined("ann"), open_tab("/"))
    sign_in_by_form(tab, "ann", "a-wrong-one")
    expect tab.is_visible("Those details don't match an account.")
    sign_in_by_form(tab, "ann", "a-password")
    tab.visit("/account")
    tab.type("Current password", "a-password")
    tab.type("New password", "another-password")
    tab.click("Change password")
    expect tab.is_visible("Your password has been changed.")
  })
}

test "a driver can't pose as a colleague, or take any other name" with scenarios {
  play(() => {
    Office { ann, bo, car, .. } = open_office()
    _ = logged(bo, car, drive(1000, 1100, :private))

    // That's a Cyrillic A.
    for name in ["\u{410}nn", "Robert"] {
      expect bo.send(Server.account.rename(Edit.of("Bo", name))) fails e and e.kind is :forbidden
      expect outline(ann, car) == ["1000-1100 Bo"]
    }
  })
}

test "a driver's account screen shows their name, and says to ask a clerk"
    with scenarios, test_tabs {
  play(() => {
    tab = joined("Bo").open_tab("/account")
    expect tab.is_visible("Your name is Bo") and tab.screen().contains("To change it, ask a clerk.")
    expect tab.texts(css("main button")) == ["Change password"]
    expect tab.count(css("main input")) == tab.count(css("main input[type=password]"))
  })
}

test "a clerk or an admin changes their name, but not to a colleague's" with scenarios, test_tabs {
  play(() => {
    ((ann, _), _) = (invited("ann", each(:clerk, :admin)), joined("bo"))
    tab = ann.open_tab("/account")
    tab.type("Your name", "BO")
    tab.click("Save name")
    expect tab.is_visible("Someone else has that name. Add an initial to tell the two apart.")
    tab.type("Your name", "Ann Lee")
    tab.click("Save name")
    expect ann.send(Server.account.me()).name == "Ann Lee"
  })
}

test "a second space doesn't make a colleague's name someone's own" with scenarios {
  play(() => {
    (_, (bo, _)) = (joined("Ann Lee"), invited("Bo", :clerk))
    expect bo.send(Server.account.rename(Edit.of("Bo", "Ann  Lee"))) fails e
      and e.message.contains("Someone else has that name")
  })
}

test "no name or plate differs from another just by what can't be seen" with scenarios {
  play(() => {
    (clerk, _, (bo, bo_id)) = (signed_in("admin"), joined("Ann Lee"), invited("Bo", :clerk))
    _ = clerk.send(Server.cars.add(CarDetails { ..golf(), plate: "Ann Lee" }))
    allowed = " \u{a0}\u{2009}\u{3000}\u{34f}\u{200d}\u{fe0f}"
    var twins: List<(Text, Bool)> = [("\u{1d5a0}nn Lee", true), ("\u{ff21}nn Lee", true)]
    for space in " \t\n\u{a0}\u{2009}\u{2028}\u{3000}".chars {
      for twin in ["Ann{space}Lee", "{space}Ann {space}Lee{space}"] {
        twins.push((twin, allowed.contains("{space}")))
      }
    }

    for unseen in "\u{1}\u{ad}\u{34f}\u{200b}\u{200d}\u{2060}\u{3164}\u{fe0f}\u{feff}".chars {
      for twin in ["A{unseen}nn Lee", "{unseen} Ann {unseen} Lee{unseen}"] {
        twins.push((twin, allowed.contains("{unseen}")))
      }
    }

    for (twin, is_allowed) in twins {
      for_name = if is_allowed { "has that name" } else { "A name can have only" }
      for_plate = if is_allowed { "has that plate" } else { "A plate can have only" }
      expect spelling.name_key(twin) == spelling.name_key("Ann Lee")
      expect bo.post_call(Server.account.rename(Edit.of("Bo", twin))).contains(for_name)
      expect clerk.post_call(Server.people.rename(bo_id, Edit.of("Bo", twin))).contains(for_name)
      expect clerk.post_call(Server.people.invite(twin, "cy@example.com", :driver))
        .contains(for_name)
      expect clerk.post_call(Server.cars.add(CarDetails { ..golf(), plate: twin }))
        .contains(for_plate)
    }
  })
}

// Only an earlier build could have saved Bo's.
test "a name with a blank character can be kept, and isn't given to someone else without it" {
  var db = State {}
  db.names.insert("ann", "Ann")
  db.names.insert("bo", "Ann\u{2800}")
  check_name(db, "ann", "Ann")
  check_name(db, "bo", "Ann\u{2800}")
  expect check_name(db, "bo", "Bo\u{2800}") fails _

  db.names.remove("ann")
  check_name(db, "bo", "Ann")
  expect check_name(db, "cy", "Ann") fails _
}
