import test_tabs { css, open_tab }
import server/scenarios
import ./main { play }
import ./testing/accounts { joined, sign_in_by_form }
import ./testing/actions { logged }
import ./testing/office { Office, open_office }
import ./testing/results { outline }
import ./testing/samples { drive }

test "signing in takes the right password, which its owner can change" with scenarios, test_tabs {
  play(() => {
    (_, tab) = (joined("ann"), open_tab("/"))
    sign_in_by_form(tab, "ann", "a-wrong-one")
    expect tab.is_visible("Those details don't match an account.")
    sign_in_by_form(tab, "ann", "a-password")
    tab.visit("/account")
    tab.type("Current password", "a-password")
    tab.type("New password", "another-password")
    tab.click("Change password")
    expect tab.is_visible("Your password has been changed.")
  })
}

test "a driver can't pose as a colleague, or take any other name" with scenarios {
  play(() => {
    Office { ann, bo, car, .. } = open_office()
    _ = logged(bo, car, drive(1000, 1100, :private))

    // That's a Cyrillic A.
    for name in ["\u{410}nn", "Robert"] {
      expect bo.send(Server.account.rename(Edit.of("Bo", name))) fails e and e.kind is :forbidden
      expect outline(ann, car) == ["1000-1100 Bo"]
    }
  })
}

test "a driver's account screen shows their name, and says to ask a clerk"
    with scenarios, test_tabs {
  play(() => {
    tab = joined("Bo").open_tab("/account")
    expect tab.is_visible("Your name is Bo") and tab.screen().contains("To change it, ask a clerk.")
    expect tab.texts(css("main button")) == ["Change password"]
    expect tab.count(css("main input")) == tab.count(css("main input[type=password]"))
  })
}
