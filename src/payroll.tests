import test_tabs
import server/scenarios { anonymous, checkpoint, kill, start }
import ./amendments
import ./autumn { Autumn, closed_autumn }
import ./main { play }
import ./people
import ./reset
import ./testing/accounts { code_mailed_to, id_of, rename_to, signed_in }
import ./testing/actions { approved, issuing, switching }
import ./testing/dates { december, november, october }
import ./testing/results { payroll_file }
import ./testing/samples { forgot }

test "only a clerk downloads a statement, once it's issued, and its figures then stay"
    with scenarios, test_tabs {
  play(() => {
    Autumn { ann, bo, cat, write_off, anns_private, .. } = closed_autumn()
    address = "/downloads/statements/2026-10"
    expect cat.get(address).status() == 404
    cat.send(issuing(cat, october))
    expect bo.get(address).status() == 403 and anonymous().get(address).status() == 401
    expect cat.open_tab("/statements?month=2026-10").attribute("Download CSV", "href") == address
    as_issued = payroll_file(cat, october)
    expect as_issued == [
      "2026-10, Ann, ann@example.com, 27, 4.05, 0.00, 4.05",
      "2026-10, Bo, bo@example.com, 83, 10.95, 0.00, 10.95",
    ]

    _ = approved(cat, ann, switching(anns_private, :business))
    _ = approved(cat, bo, Server.amendments.take_over(write_off, forgot(1133, 1163)))
    cat.send(Server.people.set_disabled(id_of(cat, "Bo"), true))
    for month in [november, december] { cat.send(issuing(cat, month)) }
    kill()
    start([])
    expect payroll_file(cat, october) == as_issued
    expect payroll_file(cat, november) == [
      "2026-11, Ann, ann@example.com, 10, 2.00, -4.05, -2.05",
      "2026-11, Bo, bo@example.com, 0, 0.00, 4.50, 4.50",
    ]
    expect payroll_file(cat, december).is_empty()
  })
}

test "the file is in order of address, with today's names, and none can run as a formula"
    with scenarios {
  play(() => {
    Autumn { cat, write_off, .. } = closed_autumn()
    since = checkpoint()
    cat.send(Server.people.invite("Zed", "Ben@example.com", :driver))
    code = code_mailed_to("Ben@example.com", since)
    anonymous().send(Server.reset.set_password(code, "a-password"))
    _ = approved(cat, signed_in("ben"), Server.amendments.take_over(write_off, forgot(1133, 1134)))
    cat.send(issuing(cat, october))
    rename_to(cat, "Bo", "@SUM(1)")
    expect payroll_file(cat, october) == [
      "2026-10, Ann, ann@example.com, 27, 4.05, 0.00, 4.05",
      "2026-10, Zed, Ben@example.com, 1, 0.15, 0.00, 0.15",
      "2026-10, '@SUM(1), bo@example.com, 83, 10.95, 0.00, 10.95",
    ]
  })
}
