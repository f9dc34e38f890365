// What a name or a plate may be made of, and that nobody is given a colleague's name.
import calls { Edit }
import tasks
import test_tabs { css }
import server/scenarios
import ./account { check_name }
import ./cars { CarDetails }
import ./fleet
import ./main { play }
import ./people
import ./state { State }
import ./testing/accounts { invited, joined, rename_to, signed_in }
import ./testing/dates { october }
import ./testing/office { Office, october_office }
import ./testing/samples { golf, polo }

// ## Allowed characters

fn only_allowed_in(what: Str) -> Text {
  "A {what} can have only letters, accents and other marks, digits, punctuation, spaces, and the joiners that some scripts need."
}

test "a blank character can't be put in a name or a plate" with scenarios {
  play(() => {
    Office { clerk, car, .. } = october_office()
    saved = CarDetails { ..golf(), first_month: october }
    for blank in "\u{2800}\u{1d159}\u{fff9}".chars {
      expect rename_to(clerk, "Bo", "Ann{blank}") fails e and e.message == only_allowed_in("name")
      expect clerk.send(Server.account.rename(Edit.of("Cat", "Ann{blank}"))) fails e
        and e.message == only_allowed_in("name")
      expect clerk.send(Server.people.invite("{blank}", "cy@example.com", :driver)) fails e
        and e.message == only_allowed_in("name")

      plate: Text = "AB12 CDE{blank}"
      expect clerk.send(Server.cars.add(CarDetails { ..polo(), plate })) fails e
        and e.message == only_allowed_in("plate")
      expect clerk.send(Server.cars.update(car, Edit.of(saved, CarDetails {
        ..saved,
        plate,
      }))) fails e and e.message == only_allowed_in("plate")
    }

    expect clerk.send(Server.people.list()).map(it => it.name) == ["Admin", "Ann", "Bo", "Cat"]
    expect clerk.send(Server.fleet.overview()).map(it => it.details.plate) == ["AB12 CDE"]
  })
}

test "the form says what's allowed in a name" with scenarios, test_tabs {
  play(() => {
    tab = october_office().clerk.open_tab("/people")
    tab.click("More for bo@example.com")
    tab.click("Change name")
    tab.type("New name", "Ann\u{2800}")
    tab.click("Save name")
    expect tab.has_text(css("dialog"), only_allowed_in("name"))
  })
}

test "names and plates can be in any alphabet" with scenarios {
  play(() => {
    clerk = october_office().clerk
    for i, name in [
      "Zoë O'Neil-Smith Jr.",
      "李明",
      "अनिल",
      "Rene\u{301} D’Arcy (2)",
      "علی\u{200c}رضا",
      "ශ්\u{200d}රියානි",
      "葛\u{e0100}城\u{3000}ミサト",
    ] {
      clerk.send(Server.people.invite(name, "new{i}@example.com", :driver))
    }

    for plate in ["MÜ-AB 123", "京A·12345", "أ ب ج ١٢٣"] {
      _ = clerk.send(Server.cars.add(CarDetails { ..polo(), plate }))
    }
  })
}

// ## Twin names

test "nobody is invited under a colleague's name, since the sheets go by names" with scenarios {
  play(() => {
    admin = signed_in("admin")
    admin.send(Server.people.invite("Ann", "ann@example.com", :driver))
    expect admin.send(Server.people.invite("ANN", "other@example.com", :driver)) fails e
      and e.message.contains("Someone else has that name")
    expect admin.send(Server.people.list()).size == 2

    // Inviting the same person again is how they get a new link.
    admin.send(Server.people.invite("Ann", "ann@example.com", :driver))
  })
}

test "a clerk or an admin changes their name, but not to a colleague's" with scenarios, test_tabs {
  play(() => {
    ((ann, _), _) = (invited("ann", each(:clerk, :admin)), joined("bo"))
    tab = ann.open_tab("/account")
    tab.type("Your name", "BO")
    tab.click("Save name")
    expect tab.is_visible("Someone else has that name. Add an initial to tell the two apart.")
    tab.type("Your name", "Ann Lee")
    tab.click("Save name")
    expect ann.send(Server.account.me()).name == "Ann Lee"
  })
}

test "two clerks can't give two people one name, even at the same moment" with scenarios {
  play(() => {
    clerks = [invited("Cat", :clerk).0, invited("Dee", :clerk).0]
    renamings = [
      Server.people.rename(invited("Ann").1, Edit.of("Ann", "Lee")),
      Server.people.rename(invited("Bo").1, Edit.of("Bo", "Lee")),
    ]
    replies = simulate(only: [], () => tasks.map_index(2, i => clerks[i].post_call(renamings[i])))

    expect replies.count(reply => reply.status() == 200) == 1
    expect replies.count(reply => reply.contains("Someone else has that name")) == 1
  })
}

test "a second space doesn't make a colleague's name someone's own" with scenarios {
  play(() => {
    (_, (bo, _)) = (joined("Ann Lee"), invited("Bo", :clerk))
    expect bo.send(Server.account.rename(Edit.of("Bo", "Ann  Lee"))) fails e
      and e.message.contains("Someone else has that name")
  })
}

test "no name or plate differs from another just by what can't be seen" with scenarios {
  play(() => {
    (clerk, _, (bo, bo_id)) = (signed_in("admin"), joined("Ann Lee"), invited("Bo", :clerk))
    _ = clerk.send(Server.cars.add(CarDetails { ..golf(), plate: "Ann Lee" }))
    allowed = " \u{a0}\u{2009}\u{3000}\u{34f}\u{200d}\u{fe0f}"
    var twins: List<(Text, Bool)> = [("\u{1d5a0}nn Lee", true), ("\u{ff21}nn Lee", true)]
    for space in " \t\n\u{a0}\u{2009}\u{2028}\u{3000}".chars {
      for twin in ["Ann{space}Lee", "{space}Ann {space}Lee{space}"] {
        twins.push((twin, allowed.contains("{space}")))
      }
    }

    for unseen in "\u{1}\u{ad}\u{34f}\u{200b}\u{200d}\u{2060}\u{3164}\u{fe0f}\u{feff}".chars {
      for twin in ["A{unseen}nn Lee", "{unseen} Ann {unseen} Lee{unseen}"] {
        twins.push((twin, allowed.contains("{unseen}")))
      }
    }

    for (twin, is_allowed) in twins {
      for_name = if is_allowed { "has that name" } else { "A name can have only" }
      for_plate = if is_allowed { "has that plate" } else { "A plate can have only" }
      expect name_key(twin) == name_key("Ann Lee")
      expect bo.post_call(Server.account.rename(Edit.of("Bo", twin))).contains(for_name)
      expect clerk.post_call(Server.people.rename(bo_id, Edit.of("Bo", twin))).contains(for_name)
      expect clerk.post_call(Server.people.invite(twin, "cy@example.com", :driver))
        .contains(for_name)
      expect clerk.post_call(Server.cars.add(CarDetails { ..golf(), plate: twin }))
        .contains(for_plate)
    }
  })
}

// Only an earlier build could have saved Bo's.
test "a name with a blank character can be kept, and isn't given to someone else without it" {
  var db = State {}
  db.names.insert("ann", "Ann")
  db.names.insert("bo", "Ann\u{2800}")
  check_name(db, "ann", "Ann")
  check_name(db, "bo", "Ann\u{2800}")
  expect check_name(db, "bo", "Bo\u{2800}") fails _

  db.names.remove("ann")
  check_name(db, "bo", "Ann")
  expect check_name(db, "cy", "Ann") fails _
}

// Fonts draw nothing for some symbols, and the app can't know which.
fn might_be_blank(char: Char) -> Bool {
  not unicode.is_printable(char)
    or char.is_space()
    or unicode.is_default_ignorable(char)
    or unicode.category(char) is :other_symbol
}

test "no character that might be blank makes a new name differ from one that looks the same" {
  set_time_limit(5m)
  for code in 0..=0x10ffff {
    char = Char.of(code) else continue
    if not might_be_blank(char) or not is_legible("{char}") { continue }
    expect name_key("{char}Ann{char}") == name_key("Ann")
    expect plate_key("AB{char}12") == plate_key("AB12")

    // Only a mark or a joiner takes up no room.
    is_narrow = unicode.category(char) is :nonspacing_mark | :format
    expect name_key("Ann{char}Lee") == name_key(if is_narrow { "AnnLee" } else { "Ann Lee" })
  }
}
