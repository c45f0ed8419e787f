import calls { Seen }
import tasks
import test_tabs { BrowserTab, css }
import time { YearMonth }
import server/scenarios { TestClient, checkpoint, kill, set_peer, start, wait }
import ../share/spans { Minute }
import ./alerts
import ./approvals
import ./board
import ./offers
import ./people
import ./shifts { NewShift, SeenHours }
import ./timesheet
import ./scenes/inbox {
  all_mail_from, letter_to, mail_from, part_is_ready, shift_is_ready, some_covered,
}
import ./scenes/steps {
  approve_now, cut_now, hour, hours, offer_hours, offers_on, parts_seen_by, post_shift, relay_of,
  reopen_leg_now, reopen_now, seen_by, split_now, split_seen, stage_now, stages_of, take_off,
  timesheet_of,
}
import ./scenes/team { Others, Team, cover_all, with_everyone, with_team }
import ./scenes/till { post_till, ready_till, till_in_three_legs, till_with_gap }
import ./scenes/users { id_of, invited, signed_in }

with scenarios

// ## Approving the covered hours

test "each run of legs becomes a covered part, and each gap an open one" {
  with_everyone((team, others) => {
    id = till_with_gap(team, others)
    others.ed.send(Server.alerts.switch(true))
    expect mail_from(() => split_now(team.mia, id)) == [
      "ann: {some_covered} Still yours: Tuesday 13:00–15:00.",
      "bo: You're working Tuesday 09:00–12:00.",
      "cy: You're working Tuesday 12:00–13:00.",
      "di: You're working Tuesday 15:00–17:00.",
    ]

    kill()
    start([])
    [early, gap, late] = parts_seen_by(team.ann, id) else never
    expect early.id == id and early.approved_by == "Mia" and late.approved_by == "Mia"
    expect relay_of(team.ann, id) == [("Bo", hours(9, 12)), ("Cy", hours(12, 13))]
    expect offers_on(early) == [("Bo", hours(9, 12)), ("Cy", hours(11, 13))]
    expect gap.lanes.is_empty() and relay_of(team.ann, late.id) == [("Di", hours(15, 17))]
    for part in [early, gap, late] {
      expect part.owner.is_me and part.job == "Till" and part.note == "Bring keys"
      expect part.part_of == hours(9, 17)
      expect stages_of(team.bo, part.id)
        == [(hours(9, 13), :covered), (hours(13, 15), :needs_cover), (hours(15, 17), :covered)]
    }

    expect timesheet_of(team.mia)
      == [("Bo", hours(9, 12)), ("Cy", hours(12, 13)), ("Di", hours(15, 17))]
    for (reader, reason) in [(team.ann, "Dentist"), (team.mia, "Dentist"), (team.bo, "")] {
      expect parts_seen_by(reader, id).map(part => part.reason else "") == [reason, reason, reason]
    }

    expect mail_from(() => offer_hours(others.ed, gap.id, 13, 15))
      == ["max: {part_is_ready}", "mia: {part_is_ready}"]
    approve_now(team.mia, gap.id)
    expect stages_of(team.bo, id).map(part => part.1) == [:covered, :covered, :covered]
  })
}

test "only a manager approves the covered hours, in time, and only those that they saw" {
  with_everyone((team, others) => {
    (id, case) = (till_with_gap(team, others), each("ann", "bo", "late", "less", "more", "hours"))
    var seen = seen_by(team.mia, id), presser = copy team.mia
    match case {
      "ann" => presser = team.ann
      "bo" => presser = team.bo
      "late" => wait(24h)
      "less" => team.cy.send(Server.offers.withdraw(id, hours(11, 13)))
      "more" => offer_hours(others.ed, id, 13, 14)
      else => seen.span = hours(9, 18)
    }

    untouched = team.mia.send(Server.board.upcoming())
    expect split_seen(presser, seen) fails e and match case {
      "ann" | "bo" => e.message == "Only a manager can do that."
      "late" => e.message == "This shift has already started."
      else => e.code == "changed_elsewhere"
    }

    expect team.mia.send(Server.board.upcoming()) == untouched
  })
}

test "a shift is only split if its proposal has a leg and a gap" {
  with_team(team => {
    id = post_till(team)
    expect split_now(team.mia, id) fails e and e.message.starts_with("Nobody can cover")
    offer_hours(team.bo, id, 9, 17)
    expect split_now(team.mia, id) fails e and e.message.starts_with("There's no gap")
    expect stage_now(team.ann, id) is :ready
  })
}

test "of two splits at once, exactly one succeeds" {
  with_everyone((team, others) => {
    (seen, managers) = (seen_by(team.mia, till_with_gap(team, others)), [team.mia, others.max])
    simulate(only: [], () => {
      press = Server.approvals.approve_covered(Seen.of(seen))
      replies = tasks.map_index(2, i => managers[i].post_call(press))
      expect replies.count(reply => reply.status() == 200) == 1
    })

    expect team.ann.send(Server.board.upcoming()).size == 3
  })
}

test "a split frees its owner in the covered parts, and doesn't email an old clash again" {
  with_everyone((team, others) => {
    door = cover_all(team, invited("Fay").0, team.ann, "Door", 12, 14)
    (id, bar) = (till_with_gap(team, others), post_shift(others.ed, "Bar", 9, 12))
    offer_hours(team.ann, bar, 9, 12)
    expect stage_now(team.ann, bar) is :needs_cover
    expect [door, id].flat_map(it => warned_hours(team, it)) == [hours(12, 14), hours(12, 14)]

    expect mail_from(() => split_now(team.mia, id)).filter(it => not it.contains("working")) == [
      "ann: {some_covered} Still yours: Tuesday 13:00–15:00.",
      "max: {shift_is_ready}",
      "mia: {shift_is_ready}",
    ]
    expect stage_now(team.ann, bar) is :ready and warned_hours(team, door) == [hours(13, 14)]
    expect parts_seen_by(team.bo, id).map(part => warned_hours(team, part.id))
      == [[], [hours(13, 14)], []]
  })
}

fn warned_hours(team: Team, id: Text) -> List<Span> {
  team.bo.send(Server.board.one(id)).clashes.map(clash => clash.span)
}

test "an email about a clash that's held up follows it into the open part" {
  with_everyone((team, others) => {
    _ = cover_all(team, others.ed, team.ann, "Door", 12, 14)
    wait(30s)
    set_peer("smtp", :down)
    split_now(team.mia, till_with_gap(team, others))
    told = all_mail_from(() => {
      set_peer("smtp", :ok)
      wait(15m)
    })

    news = "Ann is due in two places Tuesday 13:00–14:00."
    expect told.filter(line => line.contains("two places")) == ["max: {news}", "mia: {news}"]
  })
}

test "the old link can be to an open part, which keeps a busy helper's offer" {
  with_everyone((team, others) => {
    (bar, id) = (cover_all(team, others.ed, team.cy, "Bar", 9, 11), post_till(team))
    offer_hours(team.cy, id, 9, 17)
    expect mail_from(() => split_now(team.mia, id)) == [
      "ann: {some_covered} Still yours: Tuesday 09:00–11:00.",
      "cy: You're working Tuesday 11:00–17:00. Your hours on Tuesday 09:00–11:00 are on hold.",
    ]

    [open, covered] = parts_seen_by(team.ann, id) else never
    expect open.id == id and open.span == hours(9, 11) and open.stage is :needs_cover
    expect offers_on(open) == [("Cy", hours(9, 11))]
    expect covered.stage is :covered and relay_of(team.ann, covered.id) == [("Cy", hours(11, 17))]
    expect team.ann.send(Server.shifts.cancel(Seen.of(SeenHours {
      id,
      span: hours(9, 17),
    }))) fails e and e.code == "changed_elsewhere"

    since = checkpoint()
    reopen_now(team.mia, bar)
    wait(30s)
    for (name, of_bar) in [("mia", 0), ("max", 1)] {
      emails =
        since.outgoing_calls("MAIL {name}@example.com").filter(it => it.contains("now cover"))
      expect emails.count(it => it.body.contains("Till, Tuesday, Mar 2, 09:00–11:00")) == 1
      expect emails.count(it => it.body.contains("Bar")) == of_bar and emails.size == 1 + of_bar
    }
  })
}

test "a manager isn't emailed about their own split, and a backup is told that they aren't needed" {
  with_team(team => {
    id = post_shift(team.mia, "Till", 9, 17)
    offer_hours(team.bo, id, 9, 12)
    offer_hours(team.cy, id, 9, 12)
    expect mail_from(() => split_now(team.mia, id)) == [
      "bo: You're working Tuesday 09:00–12:00.",
      "cy: Thanks for offering. You aren't needed for this shift.",
    ]
  })
}

// ## Reopening one leg

test "a reopened leg becomes an open part, and the others stay approved, even once under way" {
  with_everyone((team, others) => {
    id = till_in_three_legs(team, others)
    approved_at = seen_by(team.mia, id).approved_at
    wait(each(0s, 25h))

    news = "This shift is open again on Tuesday 12:00–15:00."
    expect mail_from(() => { _ = reopen_leg_now(team.mia, id, hour(12)) }) == [
      "ann: {news} Those hours are yours until a new relay is approved.",
      "cy: {news} You aren't needed then.",
      "di: {news} Your hours on Tuesday 14:00–15:00 are on hold. "
        + "Your hours on Tuesday 15:00–17:00 stand.",
      "ed: {news} Your hours on Tuesday 12:00–14:00 are on hold.",
      "max: {part_is_ready}",
    ]

    expect stages_of(team.bo, id)
      == [(hours(9, 12), :covered), (hours(12, 15), :ready), (hours(15, 17), :covered)]
    [early, open, late] = parts_seen_by(team.ann, id) else never
    expect early.id == id and [early, open, late].all(part => part.reason == "Dentist")
    expect [early, late].all(it => it.approved_by == "Max" and it.relay.approved_at == approved_at)
    expect timesheet_of(team.mia) == [("Bo", hours(9, 12)), ("Di", hours(15, 17))]
    expect offers_on(open) == [("Ed", hours(12, 14)), ("Di", hours(14, 15))]
    expect relay_of(team.ann, open.id) == [("Ed", hours(12, 14)), ("Di", hours(14, 15))]
  })
}

test "the first or the last leg leaves two parts, and the others stay together" {
  with_everyone((team, others) => {
    (id, from) = (till_in_three_legs(team, others), each(9, 15))
    open_id = reopen_leg_now(team.mia, id, hour(from))
    expect (open_id == id) == (from == 9)
    expect stages_of(team.bo, open_id)
      == if from == 9 {
        [(hours(9, 12), :needs_cover), (hours(12, 17), :covered)]
      } else {
        [(hours(9, 15), :covered), (hours(15, 17), :needs_cover)]
      }
  })
}

test "only a manager reopens a leg, before it begins, and only in the relay that they saw" {
  with_everyone((team, others) => {
    id = till_in_three_legs(team, others)
    seen = Seen.of(seen_by(others.max, id))
    expect reopen_leg_now(team.cy, id, hour(12)) fails e and e.kind is :forbidden
    wait(25h)
    expect reopen_leg_now(team.mia, id, hour(9)) fails e and e.message.contains("has begun")
    expect reopen_leg_now(team.mia, id, hour(13)) fails e and e.message.starts_with("No leg")
    expect reopen_leg_now(team.cy, id, hour(12)) fails e and e.kind is :forbidden
    wait(2h)
    expect reopen_leg_now(team.mia, id, hour(12)) fails e and e.message.contains("has begun")
    expect stages_of(team.ann, id).is_empty() and relay_of(team.ann, id).size == 3

    _ = cut_now(team.mia, id, hour(16))
    expect others.max.send(Server.approvals.reopen_leg(seen, hour(15))) fails e
      and e.code == "changed_elsewhere"
  })
}

test "of two legs that are reopened at once, exactly one is" {
  with_everyone((team, others) => {
    seen = Seen.of(seen_by(team.mia, till_in_three_legs(team, others)))
    managers = [team.mia, others.max]
    simulate(only: [], () => {
      replies = tasks.map_index(2, i => {
        managers[i].post_call(Server.approvals.reopen_leg(seen, hour(12 + 3 * i)))
      })

      expect replies.count(reply => reply.status() == 200) == 1
      expect timesheet_of(team.mia).size == 2
    })
  })
}

test "disabling a helper still cuts the shift at their leg, and every manager is told it's ready" {
  with_everyone((team, others) => {
    id = till_in_three_legs(team, others)
    wait(25h)
    told = mail_from(() => team.mia.send(Server.people.set_disabled(id_of(team.mia, "cy"), true)))
    expect told.filter(line => line.starts_with("m"))
      == ["max: {part_is_ready}", "mia: {part_is_ready}"]
    expect stages_of(team.ann, id) == [(hours(9, 12), :covered), (hours(12, 17), :ready)]
  })
}

test "a backup who has left a shift that's under way is in neither of its new parts" {
  with_everyone((team, others) => {
    (id, (fay, fay_id)) = (till_in_three_legs(team, others), invited("Fay"))
    reopen_now(team.mia, id)
    offer_hours(fay, id, 13, 14)
    offer_hours(fay, id, 16, 17)
    approve_now(team.mia, id)
    wait(25h)
    signed_in("admin").send(
      each(Server.people.set_disabled(fay_id, true), Server.people.set_role(fay_id, :newcomer))
    )

    _ = reopen_leg_now(team.mia, id, hour(12))
    expect parts_seen_by(team.ann, id).map(part => part.lanes.map(lane => lane.helper.name))
      == [["Bo"], ["Ed", "Di"], ["Di"]]
  })
}

test "a helper keeps their other legs and offers, and is told so, whichever part those are in" {
  with_team(team => {
    id = post_till(team)
    for (from, until) in [(9, 11), (13, 17)] { offer_hours(team.bo, id, from, until) }
    offer_hours(team.cy, id, 12, 14)
    split_now(team.mia, id)

    late_id = parts_seen_by(team.ann, id)[2].id
    expect mail_from(() => { _ = reopen_leg_now(team.mia, late_id, hour(14)) })[1..] == [
      "bo: This shift is open again on Tuesday 14:00–17:00. You aren't needed then. "
        + "Your hours on Tuesday 09:00–11:00 stand.",
    ]
    expect parts_seen_by(team.ann, id).map(part => offers_on(part))
      == [[("Bo", hours(9, 11))], [], [("Cy", hours(12, 14)), ("Bo", hours(13, 14))], []]
  })
}

test "a reopened leg can put its owner in two places, and can free its helper for another shift" {
  with_everyone((team, others) => {
    id = till_in_three_legs(team, others)
    _ = cover_all(team, others.ed, team.ann, "Bar", 14, 20)
    offer_hours(others.di, post_shift(team.mia, "Van", 15, 16), 15, 16)

    told = all_mail_from(() => { _ = reopen_leg_now(team.mia, id, hour(15)) })
    clash = "Ann is due in two places Tuesday 15:00–17:00."
    expect told.filter(line => not line.contains("open again"))
      == ["ann: {clash}", "max: {clash}", "max: {shift_is_ready}", "mia: {shift_is_ready}"]
  })
}

test "news of an approval and a reopened leg that's held up says how things stand by then" {
  with_everyone((team, others) => {
    set_peer("smtp", :down)
    id = till_in_three_legs(team, others)
    _ = reopen_leg_now(team.mia, id, hour(9))
    offer_hours(others.ed, id, 9, 12)
    approve_now(team.mia, id)
    told = all_mail_from(() => {
      set_peer("smtp", :ok)
      wait(15m)
    })

    expect told.filter(line => line.starts_with("bo") or line.starts_with("di")) == [
      "bo: Thanks for offering. You aren't needed for this shift.",
      "bo: Thanks for offering. You aren't needed for this shift.",
      "di: You're working Tuesday 15:00–17:00.",
    ]
  })
}

// ## Parts of parts

test "the rest of a cut shift can be split, and an open part can start without cover" {
  with_everyone((team, others) => {
    id = post_till(team)
    offer_hours(team.bo, id, 9, 17)
    offer_hours(others.di, id, 12, 17)
    approve_now(team.mia, id)
    wait(25h)
    team.mia.send(Server.people.set_disabled(id_of(team.mia, "bo"), true))
    split_now(team.mia, cut_now(team.mia, id, hour(11)))
    for part in parts_seen_by(team.ann, id) {
      expect part.part_of == hours(9, 17)
      expect stages_of(team.ann, part.id)
        == [(hours(9, 11), :covered), (hours(11, 12), :needs_cover), (hours(12, 17), :covered)]
    }

    wait(1h)
    expect stages_of(team.ann, id).map(part => part.1) == [:covered, :missed, :covered]
    expect timesheet_of(team.mia) == [("Bo", hours(9, 11)), ("Di", hours(12, 17))]
  })
}

test "a part belongs to the day that it starts on, and its only leg makes no new part"
    with test_tabs {
  with_team(team => {
    april = 30 * 24
    id = post_shift(team.ann, "Till", april - 2, april + 6)
    offer_hours(team.bo, id, april, april + 6)
    split_now(team.mia, id)
    tab = team.cy.open_tab("/")
    expect tab.texts(css(".agenda h2, .shift .badge, .shift .hours, .part-of")) == [
      "Wednesday Mar 31", "2h to cover", "10:00 PM – 12:00 AM", "Part of 10:00 PM – 6:00 AM",
      "Thursday Apr 1", "Covered", "12:00 AM – 6:00 AM", "Part of Wed 10:00 PM – 6:00 AM",
    ]
    sheet = team.bo.send(Server.timesheet.of_month(YearMonth.parse("2027-04")))
    expect sheet.entries.map(entry => entry.minutes) == [360] and timesheet_of(team.bo).is_empty()

    night_id = parts_seen_by(team.ann, id)[1].id
    expect reopen_leg_now(team.mia, night_id, hour(april)) == night_id
    parts = parts_seen_by(team.ann, id)
    expect parts.size == 2 and parts.all(it => it.stage is :needs_cover and it.lanes.is_empty())
  })
}

// ## News of one part

test "an owner is told what's still theirs, until every part is covered" {
  with_team(team => {
    id = post_till(team)
    offer_hours(team.bo, id, 10, 13)
    split_now(team.mia, id)
    offer_hours(team.cy, id, 9, 10)
    (subject, text) = letter_to("ann", () => approve_now(team.mia, id))
    expect subject == "Part of your shift is covered: Tuesday, Mar 2"
    expect text == [
      "{some_covered} Still yours: Tuesday 13:00–17:00.",
      "",
      "Part of Ann's shift: Till, Tuesday, Mar 2, 09:00–10:00",
    ]

    late_id = parts_seen_by(team.ann, id)[2].id
    offer_hours(team.bo, late_id, 13, 17)
    expect mail_from(() => approve_now(team.mia, late_id)) == [
      "ann: A manager has approved cover for this part of your shift, so all of it is covered.",
      "bo: You're working Tuesday 10:00–13:00 and Tuesday 13:00–17:00.",
    ]
  })
}

// Ed has taken over Cy's leg, from 12 to 15, and is waiting for approval. Di works from 15.
fn middle_for_ed(team: Team, others: Others) -> Text {
  middle_id = reopen_leg_now(team.mia, till_in_three_legs(team, others), hour(12))
  offer_hours(others.ed, middle_id, 12, 15)
  middle_id
}

test "a helper who isn't needed for one part is told of the hours that they work in another" {
  with_everyone((team, others) => {
    middle_id = middle_for_ed(team, others)
    (subject, text) = letter_to("di", () => approve_now(team.mia, middle_id))
    expect subject == "Your other hours stand: Tuesday, Mar 2"
    expect text[0] == "You aren't needed for this part. You're still working Tuesday 15:00–17:00."
  })
}

test "a helper's pages say that it's just this part that doesn't need them" with test_tabs {
  with_everyone((team, others) => {
    middle_id = middle_for_ed(team, others)
    approve_now(team.mia, middle_id)
    not_needed = "You aren't needed for this part."
    expect others.di.open_tab("/shifts/{middle_id}").texts(css(".verdict")) == [not_needed]
    expect others.di.open_tab("/mine").texts(css(".mine"))
      == [not_needed, "You're on for 3:00 PM – 5:00 PM."]
  })
}

fn speaks_of_whole(text: Str) -> Bool {
  ["this shift", "the shift", "whole shift", "reopen shift"].any(
    words => text.lower_ascii().contains(words)
  )
}

// The part is from 9 to 13, and Mia is its backup.
test "however a part stands, no page, dialog or refusal calls it the shift" with test_tabs {
  set_time_limit(2m)
  with_team(team => {
    id = post_till(team)
    offer_hours(team.bo, id, 9, 12)
    offer_hours(team.cy, id, 10, 13)
    offer_hours(team.mia, id, 10, 11)
    split_now(team.mia, id)
    (is_open, is_off) = each((false, false), (true, false), (true, true))
    if is_open { reopen_now(team.mia, id) }
    if is_off { take_off(team.mia, id) }
    wait(each(0s, 25h, 30h))

    for reader in [team.ann, team.bo, team.mia] {
      tab = reader.open_tab("/shifts/{id}")
      for button in tab.texts(css("main button")).filter(it => opens_more(it)) {
        tab.click(css("main button", text: button))
        expect not speaks_of_whole(tab.screen())
        if tab.is_visible("Cancel") { tab.click("Cancel") }
      }

      expect not speaks_of_whole(tab.screen() + reader.open_tab("/mine").screen())
      seen = Seen.of(seen_by(reader, id))
      for reply in [
        reader.post_call(Server.offers.add(id, hours(9, 17))),
        reader.post_call(Server.approvals.reopen_rest(seen, hour(17))),
        reader.post_call(Server.approvals.reopen_leg(seen, hour(if is_open { 9 } else { 10 }))),
        reader.post_call(Server.approvals.move_handover(seen, hour(9), hour(10))),
      ] {
        expect reply.status() >= 400 and not speaks_of_whole(reply.text_at("message"))
      }
    }
  })
}

fn opens_more(button: Str) -> Bool {
  button != "Reopen this leg"
    and ["Reopen", "Take", "Move", "Offer more"].any(it => button.starts_with(it))
}

// ## Through the page

test "a manager confirms who works when, and the covered hours are approved once" with test_tabs {
  with_everyone((team, others) => {
    id = till_with_gap(team, others)
    expect team.ann.open_tab("/shifts/{id}").count(css(".relay button")) == 0
    tab = team.mia.open_tab("/shifts/{id}")
    tab.click("Approve the covered hours")
    expect tab.screen().contains(
      "Bo works 9:00 AM – 12:00 PM. Cy works 12:00 PM – 1:00 PM. Di works 3:00 PM – 5:00 PM. "
        + "Ann keeps 1:00 PM – 3:00 PM, unless"
    )
    tab.click("Cancel")
    expect team.ann.send(Server.board.upcoming()).size == 1

    tab.click("Approve the covered hours")
    tab.set_network(each(:ok, :lost_reply(1)))
    tab.click("Approve")
    wait(45s)
    expect tab.is_visible("Tuesday, Mar 2 · 9:00 AM – 1:00 PM")
    expect tab.texts(css(".parts a, .parts .badge")) == [
      "9:00 AM – 1:00 PM", "Covered",
      "1:00 PM – 3:00 PM", "2h to cover",
      "3:00 PM – 5:00 PM", "Covered",
    ]
    expect team.bo.open_tab("/").texts(css(".part-of"))
      == List.filled(3, Text("Part of 9:00 AM – 5:00 PM"))
    expect team.ann.open_tab("/mine").texts(css(".stats dd")) == ["0h", "0h", "2h"]
    expect team.cy.open_tab("/mine").texts(css(".stats dd")) == ["1h", "0h", "0h"]
  })
}

test "the page only offers a split if there's a leg and a gap" with test_tabs {
  with_team(team => {
    id = if each(true, false) { ready_till(team) } else { post_till(team) }
    tab = team.mia.open_tab("/shifts/{id}")
    expect tab.is_visible("Approve relay") and not tab.is_visible("Approve the covered hours")
  })
}

test "a relay that changes while a manager is confirming isn't approved" with test_tabs {
  with_everyone((team, others) => {
    id = till_with_gap(team, others)
    tab = team.mia.open_tab("/shifts/{id}")
    tab.click("Approve the covered hours")
    offer_hours(others.ed, id, 13, 14)
    wait(5s)
    tab.click("Approve")
    expect stages_of(team.ann, id).is_empty() and stage_now(team.ann, id) is :needs_cover
  })
}

test "a shift that's split while its owner is confirming isn't taken off" with test_tabs {
  with_team(team => {
    id = post_till(team)
    offer_hours(team.cy, id, 11, 17)
    tab = team.ann.open_tab("/shifts/{id}")
    tab.click("Take off the board")
    split_now(team.mia, id)
    wait(5s)
    tab.click("Take it off")
    expect stage_now(team.ann, id) is :needs_cover

    tab.click("Take off the board")
    tab.click("Take it off")
    expect stages_of(team.ann, id) == [(hours(9, 11), :canceled), (hours(11, 17), :covered)]
  })
}

test "an owner who takes off a shift that has been split isn't told that it's covered" {
  with_everyone((team, others) => {
    seen = Seen.of(SeenHours { id: till_with_gap(team, others), span: hours(9, 17) })
    split_now(team.mia, seen.value.id)
    expect team.ann.send(Server.shifts.cancel(seen)) fails e
      and e.message == "This shift's hours have changed, so it wasn't taken off the board."
    expect team.bo.send(Server.shifts.cancel(seen)) fails e and e.kind is :forbidden
  })
}

test "a manager reopens one leg after confirming, and is taken to its part" with test_tabs {
  with_everyone((team, others) => {
    id = till_in_three_legs(team, others)
    wait(25h)
    expect team.cy.open_tab("/shifts/{id}").count(css(".relay button")) == 0

    // Bo's leg has begun.
    tab = team.mia.open_tab("/shifts/{id}")
    expect tab.count(css(".relay li button")) == 2
    tab.click("Reopen this leg: Cy, 12:00 PM – 3:00 PM")
    expect tab.is_visible("Reopen Cy's leg?")
    expect tab.screen().contains("12:00 PM – 3:00 PM goes back to Ann unless")
    tab.click("Cancel")
    expect stages_of(team.ann, id).is_empty()

    tab.click("Reopen this leg: Cy, 12:00 PM – 3:00 PM")
    tab.set_network(each(:ok, :lost_reply(1)))
    tab.click("Reopen")
    wait(45s)
    expect tab.is_visible("Tuesday, Mar 2 · 12:00 PM – 3:00 PM")
    expect tab.texts(css(".parts .badge")) == ["Covered", "Ready to approve", "Covered"]
    expect others.di.open_tab("/mine").texts(css(".stats dd")) == ["2h", "1h", "0h"]

    tab.click("Approve relay")
    expect timesheet_of(team.mia).map(entry => entry.0) == ["Bo", "Ed", "Di", "Di"]
  })
}

test "a manager can reopen the first leg, which keeps the page's address" with test_tabs {
  with_everyone((team, others) => {
    address = "/shifts/{till_in_three_legs(team, others)}"
    tab = team.mia.open_tab(address)
    tab.click("Reopen this leg: Bo, 9:00 AM – 12:00 PM")
    tab.click("Reopen")
    expect tab.address() == address and tab.is_visible("Tuesday, Mar 2 · 9:00 AM – 12:00 PM")
    expect tab.texts(css(".parts .badge")) == ["3h to cover", "Covered"]
  })
}

test "a helper's choice of hours starts over if the shift is split under it" with test_tabs {
  with_team(team => {
    id = post_till(team)
    offer_hours(team.cy, id, 11, 17)
    tab = team.bo.open_tab("/shifts/{id}")
    tab.click("Whole shift")
    split_now(team.mia, id)
    wait(5s)
    tab.click("Offer these hours")
    expect relay_of(team.ann, id) == [("Bo", hours(9, 11))]
  })
}

// ## Taking an offer away just after a split

const hours_changed = "This shift's hours have changed, so the offer wasn't turned down."
const was_split = "This shift was split, so nothing was withdrawn."

// Leaves the manager at the dialog that asks them to confirm.
fn begin_turning_down(manager: TestClient, id: Text, name: Str) -> BrowserTab {
  tab = manager.open_tab("/shifts/{id}")
  tab.click("Turn down an offer")
  tab.click("{name}'s offer")
  tab
}

test "a turn-down is refused if the shift is split while it's being confirmed" with test_tabs {
  with_everyone((team, others) => {
    _ = cover_all(team, others.ed, team.cy, "Bar", 9, 11)
    (name, helper, from, until) =
      each(("Cy", team.cy, 9, 17), ("Bo", team.bo, 11, 17), ("Bo", team.bo, 9, 11))
    id = post_till(team)
    offer_hours(helper, id, from, until)
    tab = begin_turning_down(team.mia, id, name)
    split_now(others.max, id)

    untouched = parts_seen_by(team.ann, id).map(part => (part.relay, offers_on(part)))
    expect mail_from(() => {
      tab.click("Turn down")
      expect tab.screen().contains(hours_changed)
    }).is_empty()

    expect parts_seen_by(team.ann, id).map(part => (part.relay, offers_on(part))) == untouched
  })
}

test "a helper who is turned down for one part is told that they still work another"
    with test_tabs {
  with_everyone((team, others) => {
    _ = cover_all(team, others.ed, team.cy, "Bar", 9, 11)
    id = post_till(team)
    offer_hours(team.cy, id, 9, 17)
    split_now(others.max, id)
    tab = begin_turning_down(team.mia, id, "Cy")
    expect tab.is_visible("This is for all of this part, 9:00 AM – 11:00 AM.")
    expect mail_from(() => tab.click("Turn down"))
      == ["cy: You aren't needed for this part. You're still working Tuesday 11:00–17:00."]
    expect parts_seen_by(team.ann, id).map(part => offers_on(part)) == [[], [("Cy", hours(11, 17))]]
  })
}

test "a withdrawal that crosses a split is told so, with any hours that it left approved"
    with test_tabs {
  with_everyone((team, others) => {
    id = post_till(team)
    offer_hours(team.bo, id, 11, 17)
    offer_hours(others.di, id, 12, 14)
    (bos, dis) = (team.bo.open_tab("/shifts/{id}"), others.di.open_tab("/shifts/{id}"))
    for tab in [bos, dis] { tab.set_network(:late_request(2s)) }
    bos.click("Withdraw 11:00 AM – 5:00 PM")
    dis.click("Withdraw 12:00 PM – 2:00 PM")
    split_now(others.max, id)
    wait(5s)
    expect bos.screen().contains("{was_split} You're approved for Tuesday 11:00–17:00.")
    expect dis.screen().contains(was_split) and not dis.screen().contains("approved for")

    late_id = parts_seen_by(team.ann, id)[1].id
    expect offers_on(team.ann.send(Server.board.one(late_id)))
      == [("Bo", hours(11, 17)), ("Di", hours(12, 14))]
    others.di.open_tab("/shifts/{late_id}").click("Withdraw 12:00 PM – 2:00 PM")
    expect offers_on(team.ann.send(Server.board.one(late_id))) == [("Bo", hours(11, 17))]
  })
}

test "an offer that a split left whole in the earliest part is withdrawn as on any shift" {
  with_everyone((team, others) => {
    id = till_with_gap(team, others)
    offer_hours(others.ed, id, 10, 11)
    split_now(team.mia, id)
    others.ed.send(Server.offers.withdraw(id, hours(10, 11)))
    expect others.ed.send(Server.offers.withdraw(id, hours(10, 11))) fails e
      and e.message == "You've already changed or withdrawn that offer."
    expect team.bo.send(Server.offers.withdraw(id, hours(9, 12))) fails e
      and e.message.starts_with("Those hours have been approved.")
  })
}
