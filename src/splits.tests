import calls { Seen }
import tasks
import test_tabs { css }
import server/scenarios { checkpoint, kill, start, wait }
import ./alerts
import ./approvals
import ./board
import ./offers
import ./people
import ./shifts { SeenHours }
import ./scenes/inbox { mail_from, part_is_ready, shift_is_ready, some_covered }
import ./scenes/steps {
  approve_now, cut_now, hour, hours, offer_hours, offers_on, parts_seen_by, post_shift, relay_of,
  reopen_leg_now, reopen_now, seen_by, split_now, split_seen, stage_now, stages_of, timesheet_of,
}
import ./scenes/team { Team, cover_all, with_everyone, with_team }
import ./scenes/till { post_till, ready_till, till_in_three_legs, till_with_gap }
import ./scenes/users { id_of, invited }

with scenarios

// ## Approving the covered hours

test "each run of legs becomes a covered part, and each gap an open one" {
  with_everyone((team, others) => {
    id = till_with_gap(team, others)
    others.ed.send(Server.alerts.switch(true))
    expect mail_from(() => split_now(team.mia, id)) == [
      "ann: {some_covered} Still yours: Tuesday 13:00–15:00.",
      "bo: You're working Tuesday 09:00–12:00.",
      "cy: You're working Tuesday 12:00–13:00.",
      "di: You're working Tuesday 15:00–17:00.",
    ]

    kill()
    start([])
    [early, gap, late] = parts_seen_by(team.ann, id) else never
    expect early.id == id and early.approved_by == "Mia" and late.approved_by == "Mia"
    expect relay_of(team.ann, id) == [("Bo", hours(9, 12)), ("Cy", hours(12, 13))]
    expect offers_on(early) == [("Bo", hours(9, 12)), ("Cy", hours(11, 13))]
    expect gap.lanes.is_empty() and relay_of(team.ann, late.id) == [("Di", hours(15, 17))]
    for part in [early, gap, late] {
      expect part.owner.is_me and part.job == "Till" and part.note == "Bring keys"
      expect part.part_of == hours(9, 17)
      expect stages_of(team.bo, part.id)
        == [(hours(9, 13), :covered), (hours(13, 15), :needs_cover), (hours(15, 17), :covered)]
    }

    expect timesheet_of(team.mia)
      == [("Bo", hours(9, 12)), ("Cy", hours(12, 13)), ("Di", hours(15, 17))]
    for (reader, reason) in [(team.ann, "Dentist"), (team.mia, "Dentist"), (team.bo, "")] {
      expect parts_seen_by(reader, id).map(part => part.reason else "") == [reason, reason, reason]
    }

    expect mail_from(() => offer_hours(others.ed, gap.id, 13, 15))
      == ["max: {part_is_ready}", "mia: {part_is_ready}"]
    approve_now(team.mia, gap.id)
    expect stages_of(team.bo, id).map(part => part.1) == [:covered, :covered, :covered]
  })
}

test "only a manager approves the covered hours, in time, and only those that they saw" {
  with_everyone((team, others) => {
    (id, case) = (till_with_gap(team, others), each("ann", "bo", "late", "less", "more", "hours"))
    var seen = seen_by(team.mia, id), presser = copy team.mia
    match case {
      "ann" => presser = team.ann
      "bo" => presser = team.bo
      "late" => wait(24h)
      "less" => team.cy.send(Server.offers.withdraw(id, hours(11, 13)))
      "more" => offer_hours(others.ed, id, 13, 14)
      else => seen.span = hours(9, 18)
    }

    untouched = team.mia.send(Server.board.upcoming())
    expect split_seen(presser, seen) fails e and match case {
      "ann" | "bo" => e.message == "Only a manager can do that."
      "late" => e.message == "This shift has already started."
      else => e.code == "changed_elsewhere"
    }

    expect team.mia.send(Server.board.upcoming()) == untouched
  })
}

test "a shift is only split if its proposal has a leg and a gap" {
  with_team(team => {
    id = post_till(team)
    expect split_now(team.mia, id) fails e and e.message.starts_with("Nobody can cover")
    offer_hours(team.bo, id, 9, 17)
    expect split_now(team.mia, id) fails e and e.message.starts_with("There's no gap")
    expect stage_now(team.ann, id) is :ready
  })
}

test "of two splits at once, exactly one succeeds" {
  with_everyone((team, others) => {
    (seen, managers) = (seen_by(team.mia, till_with_gap(team, others)), [team.mia, others.max])
    simulate(only: [], () => {
      press = Server.approvals.approve_covered(Seen.of(seen))
      replies = tasks.map_index(2, i => managers[i].post_call(press))
      expect replies.count(reply => reply.status() == 200) == 1
    })

    expect team.ann.send(Server.board.upcoming()).size == 3
  })
}

test "a split frees its owner in the covered parts, and doesn't email an old clash again" {
  with_everyone((team, others) => {
    door = cover_all(team, invited("Fay").0, team.ann, "Door", 12, 14)
    (id, bar) = (till_with_gap(team, others), post_shift(others.ed, "Bar", 9, 12))
    offer_hours(team.ann, bar, 9, 12)
    expect stage_now(team.ann, bar) is :needs_cover
    expect [door, id].flat_map(it => warned_hours(team, it)) == [hours(12, 14), hours(12, 14)]

    expect mail_from(() => split_now(team.mia, id)).filter(it => not it.contains("working")) == [
      "ann: {some_covered} Still yours: Tuesday 13:00–15:00.",
      "max: {shift_is_ready}",
      "mia: {shift_is_ready}",
    ]
    expect stage_now(team.ann, bar) is :ready and warned_hours(team, door) == [hours(13, 14)]
    expect parts_seen_by(team.bo, id).map(part => warned_hours(team, part.id))
      == [[], [hours(13, 14)], []]
  })
}

fn warned_hours(team: Team, id: Text) -> List<Span> {
  team.bo.send(Server.board.one(id)).clashes.map(clash => clash.span)
}

test "the old link can be to an open part, which keeps a busy helper's offer" {
  with_everyone((team, others) => {
    (bar, id) = (cover_all(team, others.ed, team.cy, "Bar", 9, 11), post_till(team))
    offer_hours(team.cy, id, 9, 17)
    expect mail_from(() => split_now(team.mia, id)) == [
      "ann: {some_covered} Still yours: Tuesday 09:00–11:00.",
      "cy: You're working Tuesday 11:00–17:00. Your hours on Tuesday 09:00–11:00 are on hold.",
    ]

    [open, covered] = parts_seen_by(team.ann, id) else never
    expect open.id == id and open.span == hours(9, 11) and open.stage is :needs_cover
    expect offers_on(open) == [("Cy", hours(9, 11))]
    expect covered.stage is :covered and relay_of(team.ann, covered.id) == [("Cy", hours(11, 17))]
    expect team.ann.send(Server.shifts.cancel(Seen.of(SeenHours {
      id,
      span: hours(9, 17),
    }))) fails e and e.code == "changed_elsewhere"

    since = checkpoint()
    reopen_now(team.mia, bar)
    wait(30s)
    for (name, of_bar) in [("mia", 0), ("max", 1)] {
      emails =
        since.outgoing_calls("MAIL {name}@example.com").filter(it => it.contains("now cover"))
      expect emails.count(it => it.body.contains("Till, Tuesday, Mar 2, 09:00–11:00")) == 1
      expect emails.count(it => it.body.contains("Bar")) == of_bar and emails.size == 1 + of_bar
    }
  })
}

// ## Reopening one leg

test "a reopened leg becomes an open part, and the others stay approved, even once under way" {
  with_everyone((team, others) => {
    id = till_in_three_legs(team, others)
    approved_at = seen_by(team.mia, id).approved_at
    wait(each(0s, 25h))

    news = "This shift is open again on Tuesday 12:00–15:00."
    expect mail_from(() => { _ = reopen_leg_now(team.mia, id, hour(12)) }) == [
      "ann: {news} Those hours are yours until a new relay is approved.",
      "cy: {news} You aren't needed then.",
      "di: {news} Your hours on Tuesday 14:00–15:00 are on hold. "
        + "Your hours on Tuesday 15:00–17:00 stand.",
      "ed: {news} Your hours on Tuesday 12:00–14:00 are on hold.",
      "max: {part_is_ready}",
    ]

    expect stages_of(team.bo, id)
      == [(hours(9, 12), :covered), (hours(12, 15), :ready), (hours(15, 17), :covered)]
    [early, open, late] = parts_seen_by(team.ann, id) else never
    expect early.id == id and [early, open, late].all(part => part.reason == "Dentist")
    expect [early, late].all(it => it.approved_by == "Max" and it.relay.approved_at == approved_at)
    expect timesheet_of(team.mia) == [("Bo", hours(9, 12)), ("Di", hours(15, 17))]
    expect offers_on(open) == [("Ed", hours(12, 14)), ("Di", hours(14, 15))]
    expect relay_of(team.ann, open.id) == [("Ed", hours(12, 14)), ("Di", hours(14, 15))]
  })
}

test "the first or the last leg leaves two parts, and the others stay together" {
  with_everyone((team, others) => {
    (id, from) = (till_in_three_legs(team, others), each(9, 15))
    open_id = reopen_leg_now(team.mia, id, hour(from))
    expect (open_id == id) == (from == 9)
    expect stages_of(team.bo, open_id)
      == if from == 9 {
        [(hours(9, 12), :needs_cover), (hours(12, 17), :covered)]
      } else {
        [(hours(9, 15), :covered), (hours(15, 17), :needs_cover)]
      }
  })
}

test "only a manager reopens a leg, before it begins, and only in the relay that they saw" {
  with_everyone((team, others) => {
    id = till_in_three_legs(team, others)
    seen = Seen.of(seen_by(others.max, id))
    expect reopen_leg_now(team.cy, id, hour(12)) fails e and e.kind is :forbidden
    wait(25h)
    expect reopen_leg_now(team.mia, id, hour(9)) fails e and e.message.contains("has begun")
    expect reopen_leg_now(team.mia, id, hour(13)) fails e and e.message.starts_with("No leg")
    expect reopen_leg_now(team.cy, id, hour(12)) fails e and e.kind is :forbidden
    wait(2h)
    expect reopen_leg_now(team.mia, id, hour(12)) fails e and e.message.contains("has begun")
    expect stages_of(team.ann, id).is_empty() and relay_of(team.ann, id).size == 3

    _ = cut_now(team.mia, id, hour(16))
    expect others.max.send(Server.approvals.reopen_leg(seen, hour(15))) fails e
      and e.code == "changed_elsewhere"
  })
}

test "of two legs that are reopened at once, exactly one is" {
  with_everyone((team, others) => {
    seen = Seen.of(seen_by(team.mia, till_in_three_legs(team, others)))
    managers = [team.mia, others.max]
    simulate(only: [], () => {
      replies = tasks.map_index(2, i => {
        managers[i].post_call(Server.approvals.reopen_leg(seen, hour(12 + 3 * i)))
      })

      expect replies.count(reply => reply.status() == 200) == 1
      expect timesheet_of(team.mia).size == 2
    })
  })
}

// ## Parts of parts

test "the rest of a cut shift can be split, and an open part can start without cover" {
  with_everyone((team, others) => {
    id = post_till(team)
    offer_hours(team.bo, id, 9, 17)
    offer_hours(others.di, id, 12, 17)
    approve_now(team.mia, id)
    wait(25h)
    team.mia.send(Server.people.set_disabled(id_of(team.mia, "bo"), true))
    split_now(team.mia, cut_now(team.mia, id, hour(11)))
    for part in parts_seen_by(team.ann, id) {
      expect part.part_of == hours(9, 17)
      expect stages_of(team.ann, part.id)
        == [(hours(9, 11), :covered), (hours(11, 12), :needs_cover), (hours(12, 17), :covered)]
    }

    wait(1h)
    expect stages_of(team.ann, id).map(part => part.1) == [:covered, :missed, :covered]
    expect timesheet_of(team.mia) == [("Bo", hours(9, 11)), ("Di", hours(12, 17))]
  })
}

// ## Through the page

test "a manager confirms who works when, and the covered hours are approved once" with test_tabs {
  with_everyone((team, others) => {
    id = till_with_gap(team, others)
    expect team.ann.open_tab("/shifts/{id}").count(css(".relay button")) == 0
    tab = team.mia.open_tab("/shifts/{id}")
    tab.click("Approve the covered hours")
    expect tab.screen().contains(
      "Bo works 9:00 AM – 12:00 PM. Cy works 12:00 PM – 1:00 PM. Di works 3:00 PM – 5:00 PM. "
        + "Ann keeps 1:00 PM – 3:00 PM, unless"
    )
    tab.click("Cancel")
    expect team.ann.send(Server.board.upcoming()).size == 1

    tab.click("Approve the covered hours")
    tab.set_network(each(:ok, :lost_reply(1)))
    tab.click("Approve")
    wait(45s)
    expect tab.is_visible("Tuesday, Mar 2 · 9:00 AM – 1:00 PM")
    expect tab.texts(css(".parts a, .parts .badge")) == [
      "9:00 AM – 1:00 PM", "Covered",
      "1:00 PM – 3:00 PM", "2h to cover",
      "3:00 PM – 5:00 PM", "Covered",
    ]
    expect team.bo.open_tab("/").texts(css(".part-of"))
      == List.filled(3, Text("Part of 9:00 AM – 5:00 PM"))
    expect team.ann.open_tab("/mine").texts(css(".stats dd")) == ["0h", "0h", "2h"]
    expect team.cy.open_tab("/mine").texts(css(".stats dd")) == ["1h", "0h", "0h"]
  })
}

test "the page only offers a split if there's a leg and a gap" with test_tabs {
  with_team(team => {
    id = if each(true, false) { ready_till(team) } else { post_till(team) }
    tab = team.mia.open_tab("/shifts/{id}")
    expect tab.is_visible("Approve relay") and not tab.is_visible("Approve the covered hours")
  })
}

test "a relay that changes while a manager is confirming isn't approved" with test_tabs {
  with_everyone((team, others) => {
    id = till_with_gap(team, others)
    tab = team.mia.open_tab("/shifts/{id}")
    tab.click("Approve the covered hours")
    offer_hours(others.ed, id, 13, 14)
    wait(5s)
    tab.click("Approve")
    expect stages_of(team.ann, id).is_empty() and stage_now(team.ann, id) is :needs_cover
  })
}

test "a manager reopens one leg after confirming, and is taken to its part" with test_tabs {
  with_everyone((team, others) => {
    id = till_in_three_legs(team, others)
    wait(25h)
    expect team.cy.open_tab("/shifts/{id}").count(css(".relay button")) == 0

    // Bo's leg has begun.
    tab = team.mia.open_tab("/shifts/{id}")
    expect tab.count(css(".relay li button")) == 2
    tab.click("Reopen this leg: Cy, 12:00 PM – 3:00 PM")
    expect tab.is_visible("Reopen Cy's leg?")
    expect tab.screen().contains("12:00 PM – 3:00 PM goes back to Ann unless")
    tab.click("Cancel")
    expect stages_of(team.ann, id).is_empty()

    tab.click("Reopen this leg: Cy, 12:00 PM – 3:00 PM")
    tab.set_network(each(:ok, :lost_reply(1)))
    tab.click("Reopen")
    wait(45s)
    expect tab.is_visible("Tuesday, Mar 2 · 12:00 PM – 3:00 PM")
    expect tab.texts(css(".parts .badge")) == ["Covered", "Ready to approve", "Covered"]
    expect others.di.open_tab("/mine").texts(css(".stats dd")) == ["2h", "1h", "0h"]

    tab.click("Approve relay")
    expect timesheet_of(team.mia).map(entry => entry.0) == ["Bo", "Ed", "Di", "Di"]
  })
}

test "a manager can reopen the first leg, which keeps the page's address" with test_tabs {
  with_everyone((team, others) => {
    address = "/shifts/{till_in_three_legs(team, others)}"
    tab = team.mia.open_tab(address)
    tab.click("Reopen this leg: Bo, 9:00 AM – 12:00 PM")
    tab.click("Reopen")
    expect tab.address() == address and tab.is_visible("Tuesday, Mar 2 · 9:00 AM – 12:00 PM")
    expect tab.texts(css(".parts .badge")) == ["3h to cover", "Covered"]
  })
}
