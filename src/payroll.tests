import test_tabs
import server/scenarios { anonymous, checkpoint, kill, start }
import ./amendments
import ./main { play }
import ./people
import ./reset
import ./testing/accounts { code_mailed_to, id_of, rename_to, signed_in }
import ./testing/actions { approved, issuing, switching }
import ./testing/dates { december, november, october }
import ./testing/office { Autumn, closed_autumn }
import ./testing/results { payroll_file }
import ./testing/samples { forgot }

test "only a clerk downloads a statement, once it's issued, and its figures then stay"
    with scenarios, test_tabs {
  play(() => {
    Autumn { clerk, ann, bo, write_off, anns_private, .. } = closed_autumn()
    address = "/downloads/statements/2026-10"
    expect clerk.get(address).status() == 404
    clerk.send(issuing(clerk, october))
    expect bo.get(address).status() == 403 and anonymous().get(address).status() == 401
    expect clerk.open_tab("/statements?month=2026-10").attribute("Download CSV", "href") == address
    as_issued = payroll_file(clerk, october)
    expect as_issued == [
      "2026-10, Ann, ann@example.com, 27, 4.05, 0.00, 4.05",
      "2026-10, Bo, bo@example.com, 83, 10.95, 0.00, 10.95",
    ]

    _ = approved(clerk, ann, switching(anns_private, :business))
    _ = approved(clerk, bo, Server.amendments.take_over(write_off, forgot(1133, 1163)))
    clerk.send(Server.people.set_disabled(id_of(clerk, "Bo"), true))
    for month in [november, december] { clerk.send(issuing(clerk, month)) }
    kill()
    start([])
    expect payroll_file(clerk, october) == as_issued
    expect payroll_file(clerk, november) == [
      "2026-11, Ann, ann@example.com, 10, 2.00, -4.05, -2.05",
      "2026-11, Bo, bo@example.com, 0, 0.00, 4.50, 4.50",
    ]
    expect payroll_file(clerk, december).is_empty()
  })
}

test "the file is in order of address, with today's names, and none can run as a formula"
    with scenarios {
  play(() => {
    Autumn { clerk, write_off, .. } = closed_autumn()
    since = checkpoint()
    clerk.send(Server.people.invite("Zed", "Ben@example.com", :driver))
    code = code_mailed_to("Ben@example.com", since)
    anonymous().send(Server.reset.set_password(code, "a-password"))
    _ = approved(
      clerk,
      signed_in("ben"),
      Server.amendments.take_over(write_off, forgot(1133, 1134)),
    )
    clerk.send(issuing(clerk, october))
    rename_to(clerk, "Bo", "@SUM(1)")
    expect payroll_file(clerk, october) == [
      "2026-10, Ann, ann@example.com, 27, 4.05, 0.00, 4.05",
      "2026-10, Zed, Ben@example.com, 1, 0.15, 0.00, 0.15",
      "2026-10, '@SUM(1), bo@example.com, 83, 10.95, 0.00, 10.95",
    ]
  })
}
