import calls { Seen }
import test_tabs { css, open_tab }
import server/scenarios { anonymous, checkpoint, kill, start }
import ./main { play }
import ./people
import ./reset
import ./review
import ./roles { Role }
import ./testing/accounts { email_of, id_of, invited, listed, mailed_code, signed_in }
import ./testing/actions { closing_call, logged }
import ./testing/dates { february, march }
import ./testing/office { Office, open_office }
import ./testing/results { outline, report_file }
import ./testing/samples { drive }

test "an admin invites someone as a clerk, demotes them, and disables them"
    with scenarios, test_tabs {
  play(() => {
    (office, since) = (signed_in("admin").open_tab("/"), checkpoint())
    office.click("People")
    office.click("Invite someone")
    office.type("Their name", "ann")
    office.type("Their email", "ann@example.com")
    office.type("Their role", "clerk")
    office.click("Invite")
    anonymous().send(Server.reset.set_password(mailed_code("ann", since), "a-password"))

    ann = signed_in("ann")
    expect ann.send(Server.people.list()).size == 2
    office.click("More for ann@example.com")
    office.click("Make driver")
    expect ann.send(Server.people.list()) fails e and e.kind is :forbidden
    office.click("More for ann@example.com")
    office.click("Disable")
    expect ann.send(Server.people.list()) fails e and e.kind is :signed_out
  })
}

test "a clerk can't give a role, or change their equals or an admin" with scenarios {
  play(() => {
    ((ann, _), _) = (invited("ann", :clerk), invited("bo", :clerk))
    inviting = Server.people.invite("cy", "cy@example.com", :clerk)
    expect ann.send(inviting) fails e and e.kind is :forbidden
    for person in ann.send(Server.people.list()) {
      expect ann.send(Server.people.set_disabled(person.id, true)) fails e and e.kind is :forbidden
    }
  })
}

test "an admin can disable another, even the first, but not themselves" with scenarios {
  play(() => {
    ((ann, ann_id), first) = (invited("ann", :admin), signed_in("admin"))
    ann.send(Server.people.set_disabled(id_of(ann, "admin"), true))
    expect first.send(Server.people.list()) fails e and e.kind is :signed_out
    expect ann.send(Server.people.set_disabled(ann_id, true)) fails e and e.kind is :forbidden
  })
}

test "only an unused invitation can be withdrawn, so no trip loses its driver" with scenarios {
  play(() => {
    ((_, ann_id), admin) = (invited("ann"), signed_in("admin"))
    admin.send(Server.people.invite("bo", "bo@example.com", :driver))
    admin.send(Server.people.withdraw(id_of(admin, "bo")))
    admin.send(Server.people.set_disabled(ann_id, true))
    expect admin.send(Server.people.withdraw(ann_id)) fails e and e.code == "in_use"
    expect admin.send(Server.people.list()).map(person => person.name) == ["Admin", "ann"]
  })
}

test "each admin from the settings gets a name of their own" with scenarios {
  play(() => {
    _ = invited("admin 2")
    kill()
    start(["ADMIN_EMAIL=next@example.com"])
    expect signed_in("next").send(Server.people.list()).map(person => person.name)
      == ["Admin", "admin 2", "Admin 3"]
  })
}

// ## Changing names

test "a clerk changes a driver's name, on every sheet and in the CSV" with scenarios, test_tabs {
  play(() => {
    Office { ann, bo, car, .. } = open_office()
    (cat, _) = invited("Cat", :clerk)
    cat.send(Server.review.accept(Seen.of(logged(bo, car, drive(1000, 1100, :private)))))
    cat.send(closing_call(cat, car))
    _ = logged(bo, car, drive(1100, 1150, on: march.first_day()))

    tab = cat.open_tab("/people")
    tab.click("More for bo@example.com")
    tab.click("Change name")
    expect tab.value("New name") == "Bo"
    tab.type("New name", "ann")
    tab.click("Save name")
    expect tab.is_visible("Someone else has that name. Add an initial to tell the two apart.")
    tab.type("New name", "Bo Lee")
    tab.click("Save name")
    expect tab.has_text(css("tbody"), "Bo Lee") and not tab.is_visible("Save name")

    expect outline(ann, car) == ["1000-1100 Bo Lee"]
    expect outline(ann, car, march) == ["1100-1150 Bo Lee"]
    for month in [february, march] {
      line = report_file(cat, month)[1]
      expect line[7] == "Bo Lee" and line[10] == "bo@example.com"
    }

    // All that she can do to her own account here is to rename it.
    expect not tab.is_visible("More for admin@example.com")
    tab.click("More for cat@example.com")
    expect tab.is_visible("Change name") and not tab.is_visible("Disable")
  })
}

type Standing = only_invited | working | gone

test "a clerk can rename any driver and themselves, and an admin anyone" with scenarios {
  (own_role, standing) = (each(Role.clerk, Role.admin), each(Standing.all))
  play(() => {
    (admin, (cat, cat_id)) = (signed_in("admin"), invited("Cat", own_role))
    expect cat.send(Server.people.rename(cat_id, Edit.of("Cat", "Cat Lee"))) == "Cat Lee"
    for role in Role.all {
      name: Text = "Dee {role.name}"
      match standing {
        :only_invited => admin.send(Server.people.invite(name, email_of(name), role))
        :working => _ = invited(name, role)
        :gone => admin.send(Server.people.set_disabled(invited(name, role).1, true))
      }

      person = listed(cat, name)
      renaming = Server.people.rename(person.id, Edit.of(name, "New {name}"))
      if own_role is :admin or role is :driver {
        _ = cat.send(renaming)
        expect person.may_rename and listed(cat, name).name == "New {name}"
      } else {
        expect cat.send(renaming) fails e and e.kind is :forbidden

        // Inviting someone again sets their name too.
        expect cat.send(Server.people.invite("New {name}", person.email, :driver)) fails e
          and e.code == if standing is :only_invited { "outranked" } else { "taken" }
        expect not person.may_rename and listed(cat, name) == person
      }
    }
  })
}
