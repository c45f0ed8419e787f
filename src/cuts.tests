import calls { Seen }
import tasks
import test_tabs { css }
import server/scenarios { kill, start, wait }
import ./approvals
import ./board
import ./offers
import ./people
import ./scenes/steps {
  approve_now, cut_now, hour, hours, offer_hours, offers_on, post_shift, relay_of, seen_by,
  timesheet_of,
}
import ./scenes/team { with_everyone, with_team }
import ./scenes/till { till_under_way }
import ./scenes/users { id_of, signed_in }

with scenarios

test "the rest of a shift becomes an open one, which someone else can cover" {
  with_everyone((team, others) => {
    id = till_under_way(team, others)
    rest_id = cut_now(team.mia, id, hour(14))
    kill()
    start([])
    [early, rest] = team.ann.send(Server.board.upcoming()) else never
    expect early.span == hours(9, 14) and early.stage is :covered and early.approved_by == "Mia"
    expect relay_of(team.ann, id) == [("Bo", hours(9, 14))]
    expect offers_on(early) == [("Bo", hours(9, 14)), ("Di", hours(12, 14)), ("Cy", hours(13, 14))]

    expect rest.id == rest_id and rest.span == hours(14, 17) and rest.stage is :ready
    expect rest.owner.is_me and rest.job == "Till" and rest.note == "Bring keys"
    expect offers_on(rest) == [("Cy", hours(14, 17)), ("Di", hours(14, 17))]
    expect relay_of(team.ann, rest_id) == [("Cy", hours(14, 17))]

    team.cy.send(Server.offers.withdraw(rest_id, hours(14, 17)))
    approve_now(team.mia, rest_id)
    expect timesheet_of(team.mia) == [("Bo", hours(9, 14)), ("Di", hours(14, 17))]
    for (reader, reason) in [(team.ann, "Dentist"), (team.mia, "Dentist"), (team.bo, "")] {
      expect reader.send(Server.board.upcoming()).all(shift => (shift.reason else "") == reason)
    }
  })
}

test "only a manager cuts a shift, at a minute that's to come, and only the relay that they saw" {
  with_everyone((team, others) => {
    id = till_under_way(team, others)
    (untouched, seen) = (team.mia.send(Server.board.upcoming()), seen_by(others.max, id))
    for from in [hour(9) + 30, hour(10), hour(17)] {
      expect cut_now(team.mia, id, from) fails e and e.message.contains("later than now")
    }

    for worker in [team.ann, team.cy] {
      expect cut_now(worker, id, hour(14)) fails e and e.kind is :forbidden
    }

    expect team.mia.send(Server.board.upcoming()) == untouched
    _ = cut_now(team.mia, id, hour(14))
    expect others.max.send(Server.approvals.reopen_rest(Seen.of(seen), hour(12))) fails e
      and e.code == "changed_elsewhere"
    expect team.mia.send(Server.board.upcoming()).size == 2
  })
}

test "a shift can be cut again, at its last minute or the next, but only while it's under way" {
  with_everyone((team, others) => {
    id = till_under_way(team, others)
    last = cut_now(team.mia, id, hour(17) - 1)
    approve_now(team.mia, last)
    expect cut_now(team.mia, last, hour(17) - 1) fails e and e.message.contains("hasn't started")

    middle = cut_now(team.mia, id, hour(10) + 1)
    expect team.mia.send(Server.board.upcoming()).map(shift => shift.span.length()) == [61, 418, 1]
    wait(1m)
    expect cut_now(team.mia, id, hour(12)) fails e and e.message == "This part has ended."
    expect cut_now(team.mia, middle, hour(12)) fails e and e.message == "This part is already open."
    expect approve_now(team.mia, middle) fails e and e.message == "This part has already started."
  })
}

test "a leg that's under way can be cut short, and the rest has no offer from a leaver" {
  with_everyone((team, others) => {
    id = till_under_way(team, others)
    (bo_id, untouched) = (id_of(team.mia, "bo"), team.mia.send(Server.board.upcoming()))
    signed_in("admin")
      .send(each(Server.people.set_disabled(bo_id, true), Server.people.set_role(bo_id, :newcomer)))
    expect team.mia.send(Server.board.upcoming()) == untouched

    rest = team.ann.send(Server.board.one(cut_now(team.mia, id, hour(11))))
    expect timesheet_of(team.mia) == [("Bo", hours(9, 11))]
    expect offers_on(rest) == [("Di", hours(12, 17)), ("Cy", hours(13, 17))]
    expect rest.span == hours(11, 17) and rest.gaps == [hours(11, 12)]
    expect relay_of(team.ann, rest.id) == [("Di", hours(12, 17))]
  })
}

test "of two cuts at once, exactly one succeeds" {
  with_everyone((team, others) => {
    id = till_under_way(team, others)
    (seen, managers) = (Seen.of(seen_by(team.mia, id)), [team.mia, others.max])
    simulate(only: [], () => {
      replies = tasks.map_index(2, i => {
        managers[i].post_call(Server.approvals.reopen_rest(seen, hour(12 + i)))
      })

      expect replies.count(reply => reply.status() == 200) == 1
      at = if replies[0].status() == 200 { 12 } else { 13 }
      expect team.ann.send(Server.board.upcoming()).map(shift => shift.span)
        == [hours(9, at), hours(at, 17)]
    })
  })
}

// ## Through the page

test "a manager reopens the rest from a handover, and approves it" with test_tabs {
  with_everyone((team, others) => {
    id = till_under_way(team, others)
    expect team.ann.open_tab("/shifts/{id}").count(css(".relay form")) == 0
    tab = team.mia.open_tab("/shifts/{id}")
    tab.click("Reopen the rest")
    expect tab.screen().contains("2:00 PM – 5:00 PM becomes a new shift, which is Ann's unless")
    tab.set_network(each(:ok, :lost_reply(1)))
    tab.click("Reopen")
    wait(45s)
    expect tab.is_visible("Tuesday, Mar 2 · 2:00 PM – 5:00 PM")
    expect team.cy.open_tab("/mine").texts(css(".stats dd")) == ["0h", "3h", "0h"]
    expect team.ann.open_tab("/mine").texts(css(".stats dd")) == ["0h", "0h", "3h"]

    tab.click("Approve relay")
    expect timesheet_of(team.mia) == [("Bo", hours(9, 14)), ("Cy", hours(14, 17))]
  })
}

test "the page offers the handovers and the quarter hours that are to come" with test_tabs {
  with_team(team => {
    (id, handover) = (post_shift(team.ann, "Till", 9, 11), hour(10) + 20)
    team.bo.send(Server.offers.add(id, Span { start: hour(9), end: handover }))
    offer_hours(team.cy, id, 10, 11)
    approve_now(team.mia, id)
    wait(25h)

    tab = team.mia.open_tab("/shifts/{id}")
    expect tab.texts(css(".relay option"))
      == ["10:15 AM", "10:20 AM (handover)", "10:30 AM", "10:45 AM"]
    tab.type(css(".relay select"), "10:15 AM")
    tab.click("Reopen the rest")
    tab.click("Reopen")
    expect relay_of(team.ann, id) == [("Bo", Span { start: hour(9), end: hour(10) + 15 })]
    expect team.bo.open_tab("/mine").texts(css(".stats dd")) == ["1h 15m", "0h", "0h"]

    // No choice is left in the early part.
    tab.visit("/shifts/{id}")
    expect tab.is_visible("Approved relay") and not tab.is_visible("Reopen the rest")
  })
}

test "the time that a manager has chosen stays while the page refreshes" with test_tabs {
  with_everyone((team, others) => {
    id = till_under_way(team, others)
    tab = team.mia.open_tab("/shifts/{id}")
    tab.type(css(".relay select"), "12:30 PM")
    wait(16m)
    _ = post_shift(team.bo, "Bar", 30, 32)
    wait(5s)
    expect tab.texts(css(".relay option"))[0] == "10:30 AM"
    tab.click("Reopen the rest")
    expect tab.screen().contains("12:30 PM – 5:00 PM becomes a new shift")
  })
}
