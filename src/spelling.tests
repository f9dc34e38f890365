import calls { Edit }
import test_tabs { css }
import server/scenarios
import ./account
import ./cars { CarDetails }
import ./fleet
import ./main { play }
import ./people
import ./testing/accounts { rename_to }
import ./testing/dates { october }
import ./testing/office { Office, october_office }
import ./testing/samples { golf, polo }

fn only_allowed_in(what: Str) -> Text {
  "A {what} can have only letters, accents and other marks, digits, punctuation, spaces, and the joiners that some scripts need."
}

test "a blank character can't be put in a name or a plate" with scenarios {
  play(() => {
    Office { clerk, car, .. } = october_office()
    saved = CarDetails { ..golf(), first_month: october }
    for blank in "\u{2800}\u{1d159}\u{fff9}".chars {
      expect rename_to(clerk, "Bo", "Ann{blank}") fails e and e.message == only_allowed_in("name")
      expect clerk.send(Server.account.rename(Edit.of("Cat", "Ann{blank}"))) fails e
        and e.message == only_allowed_in("name")
      expect clerk.send(Server.people.invite("{blank}", "cy@example.com", :driver)) fails e
        and e.message == only_allowed_in("name")

      plate: Text = "AB12 CDE{blank}"
      expect clerk.send(Server.cars.add(CarDetails { ..polo(), plate })) fails e
        and e.message == only_allowed_in("plate")
      expect clerk.send(Server.cars.update(car, Edit.of(saved, CarDetails {
        ..saved,
        plate,
      }))) fails e and e.message == only_allowed_in("plate")
    }

    expect clerk.send(Server.people.list()).map(it => it.name) == ["Admin", "Ann", "Bo", "Cat"]
    expect clerk.send(Server.fleet.overview()).map(it => it.details.plate) == ["AB12 CDE"]
  })
}

test "the form says what's allowed in a name" with scenarios, test_tabs {
  play(() => {
    tab = october_office().clerk.open_tab("/people")
    tab.click("More for bo@example.com")
    tab.click("Change name")
    tab.type("New name", "Ann\u{2800}")
    tab.click("Save name")
    expect tab.has_text(css("dialog"), only_allowed_in("name"))
  })
}

test "names and plates can be in any alphabet" with scenarios {
  play(() => {
    clerk = october_office().clerk
    for i, name in [
      "Zoë O'Neil-Smith Jr.",
      "李明",
      "अनिल",
      "Rene\u{301} D’Arcy (2)",
      "علی\u{200c}رضا",
      "ශ්\u{200d}රියානි",
      "葛\u{e0100}城\u{3000}ミサト",
    ] {
      clerk.send(Server.people.invite(name, "new{i}@example.com", :driver))
    }

    for plate in ["MÜ-AB 123", "京A·12345", "أ ب ج ١٢٣"] {
      _ = clerk.send(Server.cars.add(CarDetails { ..polo(), plate }))
    }
  })
}

// Fonts draw nothing for some symbols, and the app can't know which.
fn might_be_blank(char: Char) -> Bool {
  not unicode.is_printable(char)
    or char.is_space()
    or unicode.is_default_ignorable(char)
    or unicode.category(char) is :other_symbol
}

test "no character that might be blank makes a new name differ from one that looks the same" {
  set_time_limit(5m)
  for code in 0..=0x10ffff {
    char = Char.of(code) else continue
    if not might_be_blank(char) or not is_legible("{char}") { continue }
    expect name_key("{char}Ann{char}") == name_key("Ann")
    expect plate_key("AB{char}12") == plate_key("AB12")

    // Only a mark or a joiner takes up no room.
    is_narrow = unicode.category(char) is :nonspacing_mark | :format
    expect name_key("Ann{char}Lee") == name_key(if is_narrow { "AnnLee" } else { "Ann Lee" })
  }
}
