import test_tabs { open_blank_tab, role }
import server/scenarios
import ./main { play }
import ./scenes/steps { choose_zone, post_shift }
import ./scenes/users { invited, sign_in_by_form }

test "the board asks a manager for the time zone, and suggests their device's"
    with scenarios, test_tabs {
  play(() => {
    (ann, _) = invited("ann")
    tab = open_blank_tab()
    tab.set_time_zone("America/New_York")
    tab.visit("/")
    sign_in_by_form(tab, "admin", "a-password")
    expect tab.value("Time zone") == "America/New York"
    tab.type("Time zone", "los an")
    tab.click(role(:option, "America/Los Angeles"))
    tab.click("Save time zone")
    expect ann.send(Server.workplace.time_zone()) == "America/Los_Angeles"
    expect not tab.is_visible("Save time zone")
  })
}

test "only a manager sets the time zone, and only to one that exists" with scenarios, test_tabs {
  play(() => {
    ((mia, _), (ann, _)) = (invited("mia", :manager), invited("ann"))
    expect ann.open_tab("/").is_visible("A manager has to set the workplace's time zone first.")
    expect choose_zone(ann, "UTC") fails e and e.kind is :forbidden
    expect choose_zone(mia, "Mars/Olympus") fails e and e.message == "That isn't a time zone."
  })
}

test "nobody posts a shift until the time zone is set" with scenarios {
  play(() => {
    expect post_shift(invited("ann").0, "Till", 9, 17) fails e
      and e.message == "A manager has to set the workplace's time zone first."
  })
}

test "a form that's out of date doesn't undo another manager's choice" with scenarios {
  play(() => {
    (mia, _) = invited("mia", :manager)
    choose_zone(invited("max", :manager).0, "Europe/Berlin")
    expect mia.send(Server.workplace.set_time_zone(Edit.of(none, "UTC"))) fails e
      and e.code == "changed_elsewhere"
  })
}
