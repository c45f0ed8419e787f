import tasks
import test_tabs { css }
import server/scenarios { TestClient, becomes_true, wait }
import ./board
import ./scenes/steps {
  approve_now, fill_in, hours, offer_hours, offers_on, parts_seen_by, post_shift, relay_of,
  split_now,
}
import ./scenes/team { with_everyone, with_team }
import ./scenes/till { post_till, ready_till, till_with_gap }
import ./scenes/users { joined }

with scenarios

fn first_lane(viewer: TestClient, id: Text) -> List<Span> {
  viewer.send(Server.board.one(id)).lanes[0].offers
}

test "offers are joined into a relay, and withdrawing one leaves a gap" {
  with_team(team => {
    id = post_shift(team.ann, "Till", 9, 17)
    offer_hours(team.bo, id, 9, 14)
    offer_hours(team.cy, id, 12, 17)
    expect relay_of(team.ann, id) == [("Bo", hours(9, 14)), ("Cy", hours(14, 17))]
    expect team.ann.send(Server.board.one(id)).stage is :ready

    team.bo.send(Server.offers.withdraw(id, hours(9, 14)))
    shift = team.ann.send(Server.board.one(id))
    expect shift.stage is :needs_cover and shift.gaps == [hours(9, 12)]
  })
}

test "one person's offers stay apart until another touches them" {
  with_team(team => {
    id = post_shift(team.ann, "Till", 9, 17)
    offer_hours(team.bo, id, 14, 17)
    offer_hours(team.bo, id, 9, 11)
    expect first_lane(team.bo, id) == [hours(9, 11), hours(14, 17)]
    offer_hours(team.bo, id, 11, 15)
    expect first_lane(team.bo, id) == [hours(9, 17)]
    expect team.bo.send(Server.offers.withdraw(id, hours(9, 11))) fails e
      and e.message == "You've already changed or withdrawn that offer."
  })
}

test "a tie goes to the older offer, and one that's been joined counts as new" {
  with_team(team => {
    id = post_shift(team.ann, "Till", 9, 17)
    offer_hours(team.bo, id, 9, 12)
    offer_hours(team.cy, id, 9, 17)
    offer_hours(team.bo, id, 12, 17)
    expect relay_of(team.ann, id) == [("Cy", hours(9, 17))]
  })
}

test "an offer that makes no sense is refused, with the reason" {
  with_team(team => {
    id = post_shift(team.ann, "Till", 6, 22)
    expect offer_hours(team.ann, id, 9, 12) fails e and e.message == "This is your own shift."
    expect offer_hours(joined("di"), id, 9, 12) fails e and e.code == "newcomer"
    expect offer_hours(team.bo, "none", 9, 12) fails e and e.kind is :not_found
    expect offer_hours(team.bo, id, 5, 12) fails e and e.message.contains("aren't all in the shift")
    expect offer_hours(team.bo, id, 9, 23) fails e and e.message.contains("aren't all in the shift")

    for hour in 6..18 by 2 { offer_hours(team.bo, id, hour, hour + 1) }
    expect offer_hours(team.bo, id, 6, 7) fails e and e.message.contains("already offered")
    expect offer_hours(team.bo, id, 20, 21) fails e and e.message.contains("up to 6 separate")
  })
}

test "nobody can withdraw someone else's offer" {
  with_team(team => {
    id = post_shift(team.ann, "Till", 9, 17)
    offer_hours(team.bo, id, 9, 14)
    offer_hours(team.cy, id, 9, 14)
    team.cy.send(Server.offers.withdraw(id, hours(9, 14)))
    expect team.ann.send(Server.offers.withdraw(id, hours(9, 14))) fails e and e.kind is :invalid
    expect relay_of(team.ann, id) == [("Bo", hours(9, 14))]
  })
}

test "offers close when the shift starts" {
  with_team(team => {
    id = post_shift(team.ann, "Till", 9, 17)
    wait(23h + 58m)
    offer_hours(team.bo, id, 9, 14)
    wait(2m)
    started = "This shift has already started."
    expect offer_hours(team.cy, id, 14, 17) fails e and e.message == started
    expect team.bo.send(Server.offers.withdraw(id, hours(9, 14))) fails e and e.message == started
  })
}

test "offers that are made at the same moment are all kept" {
  with_team(team => {
    id = post_shift(team.ann, "Till", 9, 12)
    helpers = [team.bo, team.cy, team.mia]
    simulate(only: [], () => {
      _ = tasks.map_index(3, i => helpers[i].post_call(Server.offers.add(id, hours(9 + i, 10 + i))))
    })

    expect relay_of(team.ann, id).map(leg => leg.0) == ["Bo", "Cy", "Mia"]
  })
}

// ## Through the page

test "a helper sees the hours that they would actually work, before and after offering"
    with test_tabs {
  with_team(team => {
    id = post_shift(team.ann, "Till", 9, 17)
    offer_hours(team.bo, id, 9, 14)
    tab = team.cy.open_tab("/shifts/{id}")
    expect tab.is_visible("You'd work 2:00 PM – 5:00 PM, and there'd be no gaps.")
    tab.type("From", "11:00 AM")
    tab.type("Until", "1:00 PM")
    expect tab.is_visible("The relay doesn't need those hours, so you'd be a backup.")
    tab.type("Until", "3:45 PM")
    expect tab.is_visible("You'd work 2:00 PM – 3:45 PM, leaving 1h 15m to cover.")

    tab.click("Offer these hours")
    expect tab.is_visible("You offered 11:00 AM – 3:45 PM")
    expect tab.is_visible("You'd work 2:00 PM – 3:45 PM, once it's approved.")
    team.bo.send(Server.offers.withdraw(id, hours(9, 14)))
    expect becomes_true(
      5s,
      () => tab.is_visible("You'd work 11:00 AM – 3:45 PM, once it's approved."),
    )

    tab.click("Offer more hours")
    tab.click("Fill 3:45 PM – 5:00 PM")
    tab.click("Offer these hours")
    tab.click("Withdraw 11:00 AM – 5:00 PM")
    expect tab.is_visible("8h to cover")
  })
}

test "a helper is told when their hours can't be used, or are no time at all" with test_tabs {
  with_team(team => {
    id = post_shift(team.ann, "Till", 9, 17)
    _ = post_shift(team.bo, "Bar", 8, 12)
    tab = team.bo.open_tab("/shifts/{id}")
    tab.type("Until", "9:00 AM")
    tab.click("Offer these hours")
    expect tab.is_visible("Choose an end that's after the start.")
    tab.type("Until", "12:00 PM")
    expect tab.is_visible("You're on another shift for all of that time.")
    tab.click("Offer these hours")
    expect tab.is_visible("You're on another shift for all the hours you offered.")
  })
}

test "an overnight shift at odd minutes can be covered exactly" with test_tabs {
  with_team(team => {
    owner = team.ann.open_tab("/post")
    fill_in(owner, "2027-03-02", "21:50", "06:05")
    owner.click("Post shift")
    expect not owner.is_visible("Offer these hours")

    helper = team.bo.open_tab(owner.address())
    helper.type("From", "Wed 1:00 AM")
    expect helper.is_visible("You'd work Wed 1:00 AM – 6:05 AM, leaving 3h 10m to cover.")
    helper.click("Whole shift")
    helper.click("Offer these hours")
    expect helper.texts(css(".relay .hours")) == ["9:50 PM – 6:05 AM"]
  })
}

test "after approval a helper sees their hours, and can withdraw only a spare offer"
    with test_tabs {
  with_team(team => {
    id = ready_till(team)
    offer_hours(team.mia, id, 10, 12)
    approve_now(team.mia, id)
    (needed, spare) = (team.cy.open_tab("/shifts/{id}"), team.mia.open_tab("/shifts/{id}"))
    expect needed.is_visible("You're on for 2:00 PM – 5:00 PM.")
      and needed.count(css(".helper button")) == 0
    expect spare.is_visible("You aren't needed for this shift.")
    expect spare.texts(css(".helper button")) == ["Withdraw"]
  })
}

// ## Just after a split

test "a helper's choice of hours starts over if the shift is split under it" with test_tabs {
  with_team(team => {
    id = post_till(team)
    offer_hours(team.cy, id, 11, 17)
    tab = team.bo.open_tab("/shifts/{id}")
    tab.click("Whole shift")
    split_now(team.mia, id)
    wait(5s)
    tab.click("Offer these hours")
    expect relay_of(team.ann, id) == [("Bo", hours(9, 11))]
  })
}

const was_split = "This shift was split, so nothing was withdrawn."

test "a withdrawal that crosses a split is told so, with any hours that it left approved"
    with test_tabs {
  with_everyone((team, others) => {
    id = post_till(team)
    offer_hours(team.bo, id, 11, 17)
    offer_hours(others.di, id, 12, 14)
    (bos, dis) = (team.bo.open_tab("/shifts/{id}"), others.di.open_tab("/shifts/{id}"))
    for tab in [bos, dis] { tab.set_network(:late_request(2s)) }
    bos.click("Withdraw 11:00 AM – 5:00 PM")
    dis.click("Withdraw 12:00 PM – 2:00 PM")
    split_now(others.max, id)
    wait(5s)
    expect bos.screen().contains("{was_split} You're approved for Tuesday 11:00–17:00.")
    expect dis.screen().contains(was_split) and not dis.screen().contains("approved for")

    late_id = parts_seen_by(team.ann, id)[1].id
    expect offers_on(team.ann.send(Server.board.one(late_id)))
      == [("Bo", hours(11, 17)), ("Di", hours(12, 14))]
    others.di.open_tab("/shifts/{late_id}").click("Withdraw 12:00 PM – 2:00 PM")
    expect offers_on(team.ann.send(Server.board.one(late_id))) == [("Bo", hours(11, 17))]
  })
}

test "an offer that a split left whole in the earliest part is withdrawn as on any shift" {
  with_everyone((team, others) => {
    id = till_with_gap(team, others)
    offer_hours(others.ed, id, 10, 11)
    split_now(team.mia, id)
    others.ed.send(Server.offers.withdraw(id, hours(10, 11)))
    expect others.ed.send(Server.offers.withdraw(id, hours(10, 11))) fails e
      and e.message == "You've already changed or withdrawn that offer."
    expect team.bo.send(Server.offers.withdraw(id, hours(9, 12))) fails e
      and e.message.starts_with("Those hours have been approved.")
  })
}
