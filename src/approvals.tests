import tasks
import test_tabs { BrowserTab, css }
import server/scenarios { TestClient, becomes_true, wait }
import ./board
import ./offers
import ./scenes/inbox { mail_from }
import ./scenes/steps {
  approve_now, approve_seen, hours, offer_hours, offers_on, parts_seen_by, post_shift, relay_of,
  reopen_now, seen_by, split_now, stage_now, take_off, turn_down_now,
}
import ./scenes/team { cover_all, with_everyone, with_team }
import ./scenes/till { post_till, ready_till }
import ./scenes/users { id_of }

with scenarios

test "only a manager approves a relay, which then stays as it is" {
  with_team(team => {
    id = ready_till(team)
    expect approve_now(each(team.ann, team.bo), id) fails e
      and e.message == "Only a manager can do that."
    expect stage_now(team.ann, id) is :ready

    approve_now(team.mia, id)
    expect stage_now(team.ann, id) is :covered
    expect approve_now(team.mia, id) fails e and e.message == "This shift is already covered."
    expect offer_hours(team.mia, id, 9, 17) fails e
      and e.message == "This shift is already covered."
    expect team.bo.send(Server.offers.withdraw(id, hours(9, 14))) fails e
      and e.message.contains("Ask a manager")
    expect relay_of(team.ann, id) == [("Bo", hours(9, 14)), ("Cy", hours(14, 17))]
  })
}

test "an offer that the approved relay doesn't use can still be withdrawn" {
  with_team(team => {
    id = ready_till(team)
    offer_hours(team.cy, id, 9, 10)
    approve_now(team.mia, id)
    team.cy.send(Server.offers.withdraw(id, hours(9, 10)))
    expect stage_now(team.ann, id) is :covered
  })
}

test "approval fails if an offer has since been withdrawn" {
  with_team(team => {
    seen = seen_by(team.mia, ready_till(team))
    team.cy.send(Server.offers.withdraw(seen.id, hours(12, 17)))
    offer_hours(team.cy, seen.id, 12, 16)
    expect approve_seen(team.mia, seen) fails e
      and e.message == "Cy has withdrawn their offer, so the relay wasn't approved."
    expect stage_now(team.ann, seen.id) is :needs_cover
  })
}

test "approval fails if a helper is now covering another shift at that time" {
  with_team(team => {
    seen = seen_by(team.mia, ready_till(team))
    bar = post_shift(team.mia, "Bar", 13, 15)
    offer_hours(team.bo, bar, 13, 15)
    approve_now(team.mia, bar)
    expect approve_seen(team.mia, seen) fails e
      and e.message == "Bo is already on Bar at that time, so the relay wasn't approved."

    // The new proposal has Bo hand over in time to go straight there.
    approve_now(team.mia, seen.id)
    expect relay_of(team.ann, seen.id) == [("Bo", hours(9, 13)), ("Cy", hours(13, 17))]
  })
}

test "approval fails if a helper has since posted a shift of their own, while that's open" {
  with_team(team => {
    seen = seen_by(team.mia, ready_till(team))
    bar = post_shift(team.cy, "Bar", 16, 20)
    expect approve_seen(team.mia, seen) fails e
      and e.message == "Cy is already on Bar at that time, so the relay wasn't approved."
    expect team.ann.send(Server.board.one(seen.id)).gaps == [hours(16, 17)]

    if each(true, false) {
      take_off(team.cy, bar)
    } else {
      offer_hours(team.bo, bar, 16, 20)
      approve_now(team.mia, bar)
    }

    approve_seen(team.mia, seen)
    expect stage_now(team.ann, seen.id) is :covered
  })
}

test "a helper is busy with a 24-hour shift that began the day before" {
  with_team(team => {
    (long, early) = (post_shift(team.ann, "On call", 8, 32), post_shift(team.cy, "Till", 31, 35))
    offer_hours(team.bo, long, 8, 32)
    offer_hours(team.bo, early, 31, 35)
    approve_now(team.mia, long)
    expect team.cy.send(Server.board.one(early)).gaps == [hours(31, 32)]
  })
}

test "a shift keeps its owner busy until it's covered" {
  with_team(team => {
    (till, bar) = (ready_till(team), post_shift(team.mia, "Bar", 15, 20))
    offer_hours(team.ann, bar, 15, 20)
    expect relay_of(team.ann, bar) == [("Ann", hours(17, 20))]
    approve_now(team.mia, till)
    expect relay_of(team.ann, bar) == [("Ann", hours(15, 20))]
  })
}

test "a manager never approves a relay that has been replaced, or that has a gap or an overlap" {
  with_team(team => {
    seen = seen_by(team.mia, ready_till(team))
    var forged = copy seen
    forged.legs[1].span = each(hours(13, 17), hours(15, 17), hours(14, 16))
    expect approve_seen(team.mia, forged) fails e and e.message.contains("exactly once")

    offer_hours(team.mia, seen.id, 9, 17)
    expect approve_seen(team.mia, seen) fails e and e.message.contains("relay has changed")
  })
}

test "a shift that starts without an approval stays with its owner" {
  with_team(team => {
    seen = seen_by(team.mia, ready_till(team))
    wait(24h)
    expect approve_seen(team.mia, seen) fails e and e.message == "This shift has already started."
    expect stage_now(team.ann, seen.id) is :missed and relay_of(team.bo, seen.id).is_empty()
  })
}

test "a shift that started without cover keeps its owner busy, even if the rest is covered" {
  with_team(team => {
    (_, bar) = (post_shift(team.ann, "Till", 9, 17), post_shift(team.cy, "Bar", 15, 20))
    wait(25h)
    rest = post_shift(team.ann, "Till", 12, 17)
    offer_hours(team.bo, rest, 12, 17)
    approve_now(team.mia, rest)
    offer_hours(team.ann, bar, 15, 20)
    expect relay_of(team.ann, bar) == [("Ann", hours(17, 20))]
  })
}

test "of two approvals at once that need the same helper, exactly one succeeds" {
  with_team(team => {
    ids = [post_shift(team.ann, "Till", 9, 17), post_shift(team.cy, "Bar", 9, 17)]
    for id in ids { offer_hours(team.bo, id, 9, 17) }
    presses = ids.map(id => Server.approvals.approve(Seen.of(seen_by(team.mia, id))))
    simulate(only: [], () => {
      replies = tasks.map_index(2, i => team.mia.post_call(presses[i]))
      expect replies.count(reply => reply.status() == 200) == 1
    })

    expect ids.count(id => stage_now(team.bo, id) is :covered) == 1
  })
}

test "of an approval and a withdrawal at once, exactly one succeeds" {
  with_team(team => {
    seen = seen_by(team.mia, ready_till(team))
    simulate(only: [], () => {
      replies = tasks.map_index(2, i => match i {
        0 => team.mia.post_call(Server.approvals.approve(Seen.of(seen)))
        else => team.bo.post_call(Server.offers.withdraw(seen.id, hours(9, 14)))
      })

      expect replies.count(reply => reply.status() == 200) == 1
      expect (stage_now(team.ann, seen.id) is :covered) == (replies[0].status() == 200)
    })
  })
}

test "an approval that's sent again is saved, even if the server crashes or its disk fails" {
  set_time_limit(5m)
  with_team(team => {
    seen = seen_by(team.mia, ready_till(team))
    same_call = team.mia.with_header("idempotency-key", "first-press")
    _ = simulate(() => same_call.post_call(Server.approvals.approve(Seen.of(seen))))
    approve_seen(same_call, seen)
    expect stage_now(team.ann, seen.id) is :covered
  })
}

test "only a manager reopens a shift, and a late press doesn't undo a newer approval" {
  with_team(team => {
    id = ready_till(team)
    expect reopen_now(team.mia, id) fails e and e.message == "This shift is already open."
    approve_now(team.mia, id)
    expect reopen_now(each(team.ann, team.bo), id) fails e and e.kind is :forbidden

    late_press = Server.approvals.reopen(Seen.of(seen_by(team.mia, id)))
    reopen_now(team.mia, id)
    wait(1s)
    approve_now(team.mia, id)
    expect team.mia.send(late_press) fails e and e.code == "changed_elsewhere"
  })
}

// ## Through the page

test "a manager turns down an offer, and the relay is worked out without it" with test_tabs {
  with_team(team => {
    id = ready_till(team)
    expect turn_down_now(team.ann, id, id_of(team.mia, "bo")) fails e and e.kind is :forbidden

    tab = team.mia.open_tab("/shifts/{id}")
    tab.click("Turn down an offer")
    tab.click("Bo's offer")
    tab.click("Turn down")
    expect relay_of(team.ann, id) == [("Cy", hours(12, 17))]
  })
}

test "a manager approves a relay and reopens it, and nobody else has those buttons" with test_tabs {
  with_team(team => {
    address = "/shifts/{ready_till(team)}"
    (manager, owner) = (team.mia.open_tab(address), team.ann.open_tab(address))
    expect owner.count(css(".relay button")) == 0
    manager.set_network(each(:ok, :lost_reply(1)))
    manager.click("Approve relay")
    wait(45s)
    expect manager.is_visible("Mia approved this cover for Ann.")
    expect not manager.is_visible("This shift is already covered.")
    expect owner.is_visible("Approved relay") and owner.count(css(".relay button")) == 0

    manager.click("Reopen shift")
    manager.click("Reopen")
    expect manager.is_visible("This shift stays with Ann until a manager approves a relay.")
  })
}

test "a manager is told if a withdrawal overtakes their approval" with test_tabs {
  with_team(team => {
    id = ready_till(team)
    tab = team.mia.open_tab("/shifts/{id}")
    tab.set_network(:late_request(2s))
    tab.click("Approve relay")
    team.bo.send(Server.offers.withdraw(id, hours(9, 14)))
    refusal = "Bo has withdrawn their offer, so the relay wasn't approved."
    expect becomes_true(10s, () => tab.is_visible(refusal) and tab.is_visible("3h to cover"))
    expect tab.is_disabled("Approve relay")
  })
}

test "a press is stopped once if the relay has changed under the manager's eyes" with test_tabs {
  with_team(team => {
    id = ready_till(team)
    tab = team.mia.open_tab("/shifts/{id}")
    offer_hours(team.cy, id, 9, 12)
    expect becomes_true(5s, () => tab.is_visible("One person takes it all, with no handovers."))
    tab.click("Approve relay")
    expect stage_now(team.ann, id) is :ready
    tab.click("Approve relay")
    expect stage_now(team.ann, id) is :covered
  })
}

// ## Turning down an offer just after a split

const hours_changed = "This shift's hours have changed, so the offer wasn't turned down."

// Leaves the manager at the dialog that asks them to confirm.
fn begin_turning_down(manager: TestClient, id: Text, name: Str) -> BrowserTab {
  tab = manager.open_tab("/shifts/{id}")
  tab.click("Turn down an offer")
  tab.click("{name}'s offer")
  tab
}

test "a turn-down is refused if the shift is split while it's being confirmed" with test_tabs {
  with_everyone((team, others) => {
    _ = cover_all(team, others.ed, team.cy, "Bar", 9, 11)
    (name, helper, from, until) =
      each(("Cy", team.cy, 9, 17), ("Bo", team.bo, 11, 17), ("Bo", team.bo, 9, 11))
    id = post_till(team)
    offer_hours(helper, id, from, until)
    tab = begin_turning_down(team.mia, id, name)
    split_now(others.max, id)

    untouched = parts_seen_by(team.ann, id).map(part => (part.relay, offers_on(part)))
    expect mail_from(() => {
      tab.click("Turn down")
      expect tab.screen().contains(hours_changed)
    }).is_empty()

    expect parts_seen_by(team.ann, id).map(part => (part.relay, offers_on(part))) == untouched
  })
}

test "a helper who is turned down for one part is told that they still work another"
    with test_tabs {
  with_everyone((team, others) => {
    _ = cover_all(team, others.ed, team.cy, "Bar", 9, 11)
    id = post_till(team)
    offer_hours(team.cy, id, 9, 17)
    split_now(others.max, id)
    tab = begin_turning_down(team.mia, id, "Cy")
    expect tab.is_visible("This is for all of this part, 9:00 AM – 11:00 AM.")
    expect mail_from(() => tab.click("Turn down"))
      == ["cy: You aren't needed for this part. You're still working Tuesday 11:00–17:00."]
    expect parts_seen_by(team.ann, id).map(part => offers_on(part)) == [[], [("Cy", hours(11, 17))]]
  })
}
