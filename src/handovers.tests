import calls { Seen }
import tasks
import test_tabs { BrowserTab, css }
import time { YearMonth }
import server/scenarios { TestClient, becomes_true, kill, set_peer, start, wait }
import ./approvals
import ./board
import ./offers
import ./timesheet
import ./scenes/inbox { all_mail_from, mail_from, refuse_mail_to, shift_is_ready }
import ./scenes/steps {
  approve_now, cut_now, hour, hours, move_now, offer_hours, offers_on, post_shift, relay_of,
  reopen_leg_now, reopen_now, seen_by, split_now, take_off, timesheet_of,
}
import ./scenes/team { Others, Team, cover_all, with_everyone, with_team }
import ./scenes/till { post_till, till_in_two_legs }

with scenarios

fn bo_then_cy(handover: Minute) -> List<(Text, Span)> {
  [("Bo", Span { start: hour(9), end: handover }), ("Cy", Span { start: handover, end: hour(17) })]
}

test "the two legs meet at the new time, in the mover's name, and can be moved again" {
  with_everyone((team, others) => {
    id = till_in_two_legs(team, others)
    to = each(hour(12), hour(13), hour(13) + 7, hour(16) - 1)
    move_now(team.mia, id, hour(16), to)
    kill()
    start([])
    [shift] = team.ann.send(Server.board.upcoming()) else never
    expect shift.stage is :covered and shift.approved_by == "Mia"
    expect offers_on(shift) == [("Bo", hours(9, 16)), ("Cy", hours(12, 17))]
    expect relay_of(team.ann, id) == bo_then_cy(to)
    expect timesheet_of(team.mia) == bo_then_cy(to)

    move_now(others.max, id, to, hour(14) + 30)
    expect timesheet_of(team.mia) == bo_then_cy(hour(14) + 30)
    expect team.ann.send(Server.board.one(id)).approved_by == "Max"
  })
}

test "a move that can't be made says why, and changes nothing" {
  with_everyone((team, others) => {
    id = till_in_two_legs(team, others)
    untouched = seen_by(team.mia, id)
    refusals = [
      (hour(16), hour(12) - 1, "Cy didn't offer all of those hours"),
      (hour(16), hour(16), "The handover is already at that time."),
      (hour(16), hour(16) + 1, "Bo didn't offer all of those hours"),
      (hour(16), hour(9), "Both helpers have to keep at least a minute."),
      (hour(16), hour(17), "Both helpers have to keep at least a minute."),
      (hour(16), hour(40), "Both helpers have to keep at least a minute."),
      (hour(9), hour(13), "There's no handover at that time."),
      (hour(15), hour(13), "There's no handover at that time."),
      (hour(17), hour(13), "There's no handover at that time."),
    ]

    expect mail_from(() => {
      for (from, to, why) in refusals {
        expect move_now(team.mia, id, from, to) fails e and e.message.starts_with(why)
      }
    }).is_empty()

    expect seen_by(team.mia, id) == untouched
  })
}

test "only a manager moves a handover, in time, and only in the relay that they saw" {
  with_everyone((team, others) => {
    id = till_in_two_legs(team, others)
    case = each("ann", "bo", "cy", "late", "moved", "moved back", "hours", "reopened")
    var seen = seen_by(team.mia, id), presser = copy team.mia
    wait(1s)
    match case {
      "ann" => presser = team.ann
      "bo" => presser = team.bo
      "cy" => presser = team.cy
      "late" => wait(24h)
      "moved" | "moved back" => move_now(others.max, id, hour(16), hour(14))
      "hours" => seen.span = hours(9, 18)
      else => reopen_now(others.max, id)
    }

    if case == "moved back" { move_now(others.max, id, hour(14), hour(16)) }
    untouched = team.mia.send(Server.board.upcoming())
    expect presser.send(Server.approvals.move_handover(Seen.of(seen), hour(16), hour(13))) fails e
      and match case {
        "ann" | "bo" | "cy" => e.message == "Only a manager can do that."
        "late" => e.message == "This shift has already started."
        "reopened" => e.message == "This shift is open, so it has no handover to move."
        else => e.code == "changed_elsewhere"
      }

    expect team.mia.send(Server.board.upcoming()) == untouched
  })
}

test "of two moves at once, exactly one succeeds" {
  with_everyone((team, others) => {
    id = till_in_two_legs(team, others)
    (seen, managers) = (Seen.of(seen_by(team.mia, id)), [team.mia, others.max])
    simulate(only: [], () => {
      replies = tasks.map_index(2, i => {
        managers[i].post_call(Server.approvals.move_handover(seen, hour(16), hour(13 + i)))
      })

      expect replies.count(reply => reply.status() == 200) == 1
      winner = replies.find_where(reply => reply.status() == 200) else never
      expect relay_of(team.ann, id) == bo_then_cy(hour(13 + winner))
    })
  })
}

test "the first half of a cut doesn't claim the fewest handovers" with test_tabs {
  with_everyone((team, others) => {
    id = post_till(team)
    offer_hours(team.bo, id, 9, 16)
    offer_hours(team.cy, id, 12, 17)
    tab = team.mia.open_tab("/shifts/{id}")
    expect tab.texts(css(".relay hgroup p")) == ["1 handover, the fewest that the offers allowed."]
    approve_now(team.mia, id)
    move_now(team.mia, id, hour(16), hour(13))
    wait(25h)
    _ = cut_now(team.mia, id, hour(15))
    tab.reload()
    expect tab.texts(css(".relay hgroup p")) == ["1 handover."]
  })
}

// ## Emails

const working = "A handover moved. You're working Tuesday"

test "just the two helpers are told their hours, once, even if the call is sent again" {
  with_everyone((team, others) => {
    id = till_in_two_legs(team, others)
    press = Server.approvals.move_handover(Seen.of(seen_by(team.mia, id)), hour(16), hour(13))
    same_call = team.mia.with_header("idempotency-key", "first-press")
    expect mail_from(() => {
      for _ in 0..2 { same_call.send(press) }
    }) == ["bo: {working} 09:00–13:00.", "cy: {working} 13:00–17:00."]
  })
}

test "a manager isn't told of their own move, and nor is the helper of another leg" {
  with_everyone((team, others) => {
    id = post_till(team)
    offer_hours(team.bo, id, 9, 13)
    offer_hours(team.mia, id, 11, 16)
    offer_hours(others.di, id, 14, 17)
    approve_now(others.max, id)
    expect mail_from(() => move_now(team.mia, id, hour(16), hour(14)))
      == ["di: {working} 14:00–17:00."]

    handover = hour(11) + 30
    expect mail_from(() => move_now(team.mia, id, hour(13), handover))
      == ["bo: {working} 09:00–11:30."]
    expect relay_of(team.ann, id) == [
      ("Bo", Span { start: hour(9), end: handover }),
      ("Mia", Span { start: handover, end: hour(14) }),
      ("Di", hours(14, 17)),
    ]
  })
}

// Bo is on until 12, and again from 14. Cy is on in between, and offered from 11.
fn approve_bo_twice(team: Team, others: Others, id: Text) {
  for (from, until) in [(9, 12), (14, 17)] { offer_hours(team.bo, id, from, until) }
  offer_hours(team.cy, id, 11, 14)
  approve_now(others.max, id)
}

test "a helper with two legs is told of both" {
  with_everyone((team, others) => {
    id = post_till(team)
    approve_bo_twice(team, others, id)
    expect mail_from(() => move_now(team.mia, id, hour(12), hour(11)))
      == ["bo: {working} 09:00–11:00 and Tuesday 14:00–17:00.", "cy: {working} 11:00–14:00."]
  })
}

test "a helper is told of their hours in the other parts that haven't ended" {
  with_everyone((team, others) => {
    id = post_till(team)
    offer_hours(team.bo, id, 9, 10)
    offer_hours(team.cy, id, 11, 16)
    offer_hours(team.bo, id, 13, 17)
    split_now(others.max, id)
    late_id = team.ann.send(Server.board.parts(id))[2].id
    (delay, bos) = each((0s, "09:00–10:00 and Tuesday 14:00–17:00"), (25h + 30m, "14:00–17:00"))
    wait(delay)
    expect mail_from(() => move_now(team.mia, late_id, hour(16), hour(14)))
      == ["bo: {working} {bos}.", "cy: {working} 11:00–14:00."]
  })
}

test "news of a move that's held up says how things stand by then" {
  with_everyone((team, others) => {
    id = till_in_two_legs(team, others)
    wait(30s)
    set_peer("smtp", :down)
    move_now(team.mia, id, hour(16), hour(13))
    is_whole = each(true, false)
    if is_whole { reopen_now(team.mia, id) } else { _ = reopen_leg_now(team.mia, id, hour(9)) }

    told = all_mail_from(() => {
      set_peer("smtp", :ok)
      wait(15m)
    })

    expect told.filter(line => line.starts_with("cy: A handover"))
      == if is_whole {
        ["cy: A handover moved. This shift was reopened. Your offer still stands."]
      } else {
        ["cy: {working} 13:00–17:00. Your hours on Tuesday 12:00–13:00 are on hold."]
      }
  })
}

test "news of a move outlasts a full mailbox and a restart, and holds up nobody else's" {
  with_everyone((team, others) => {
    id = till_in_two_legs(team, others)
    expect mail_from(() => {
      refuse_mail_to("cy", 550)
      move_now(team.mia, id, hour(16), hour(13))
    }) == ["bo: {working} 09:00–13:00."]

    expect mail_from(() => {
      kill()
      set_peer("smtp", :ok)
      start([])
      wait(14m)
    }) == ["cy: {working} 13:00–17:00."]
  })
}

test "news of a move is never dropped, however many there are" {
  with_everyone((team, others) => {
    id = till_in_two_legs(team, others)
    told = all_mail_from(() => {
      for i in 0..25 { move_now(team.mia, id, hour(16) - i, hour(16) - i - 1) }
    })

    expect told.size == 50
  })
}

// ## Other shifts

test "a move that frees a helper for another shift tells the managers that it's ready" {
  with_everyone((team, others) => {
    id = till_in_two_legs(team, others)
    offer_hours(team.bo, post_shift(others.di, "Bar", 14, 16), 14, 16)
    expect mail_from(() => move_now(team.mia, id, hour(16), hour(14))) == [
      "bo: {working} 09:00–14:00.",
      "cy: {working} 14:00–17:00.",
      "max: {shift_is_ready}",
      "mia: {shift_is_ready}",
    ]
  })
}

test "a helper isn't given a minute of their other cover, or of their own open shift" {
  with_everyone((team, others) => {
    id = till_in_two_legs(team, others)
    if each(true, false) {
      _ = cover_all(team, others.di, team.cy, "Bar", 11, 14)
    } else {
      _ = post_shift(team.cy, "Bar", 11, 14)
    }

    expect move_now(team.mia, id, hour(16), each(hour(12), hour(14) - 1)) fails e
      and e.message == "Cy is already on Bar at that time, so the handover wasn't moved."
    move_now(team.mia, id, hour(16), hour(14))

    _ = post_shift(team.bo, "Van", 15, 18)
    expect move_now(team.mia, id, hour(14), hour(15) + 1) fails e
      and e.message.starts_with("Bo is already on Van")
    move_now(team.mia, id, hour(14), hour(15))
  })
}

test "each leg keeps a minute, even if the other helper offered all of it and is now free" {
  with_everyone((team, others) => {
    id = post_till(team)
    own_ids = [post_shift(team.bo, "Van", 13, 17), post_shift(team.cy, "Bar", 9, 13)]
    for helper in [team.bo, team.cy] { offer_hours(helper, id, 9, 17) }
    approve_now(others.max, id)
    for own_id in own_ids { take_off(team.mia, own_id) }
    expect team.mia.send(Server.board.leeways(id)).map(leeway => leeway.times)
      == [Span { start: hour(9) + 1, end: hour(17) }]
    for (to, too_far) in [(hour(9) + 1, hour(9)), (hour(17) - 1, hour(17))] {
      from = relay_of(team.ann, id)[1].1.start
      expect move_now(team.mia, id, from, too_far) fails e and e.message.starts_with("Both")
      move_now(team.mia, id, from, to)
      expect relay_of(team.ann, id) == bo_then_cy(to)
    }
  })
}

test "a clash that was already there doesn't stop a move, and a move can end it" {
  with_everyone((team, others) => {
    id = till_in_two_legs(team, others)
    _ = post_shift(team.bo, "Van", 14, 16)
    _ = post_shift(team.cy, "Bar", 16, 20)
    move_now(team.mia, id, hour(16), hour(14))
    expect team.ann.send(Server.board.one(id)).clashes.map(it => (it.person.name, it.span))
      == [("Cy", hours(16, 17))]
  })
}

test "a move and an approval that need the same helper at once don't both succeed" {
  with_everyone((team, others) => {
    id = till_in_two_legs(team, others)
    bar = post_shift(others.di, "Bar", 12, 14)
    offer_hours(team.cy, bar, 12, 14)
    (of_till, of_bar) = (Seen.of(seen_by(team.mia, id)), Seen.of(seen_by(others.max, bar)))
    simulate(only: [], () => {
      replies = tasks.map_index(2, i => match i {
        0 => team.mia.post_call(Server.approvals.move_handover(of_till, hour(16), hour(13)))
        else => others.max.post_call(Server.approvals.approve(of_bar))
      })

      expect replies.count(reply => reply.status() == 200) == 1
      expect replies.any(reply => reply.contains("Cy is already on"))
    })
  })
}

// ## Reopening, parts and months

test "reopening a leg or the rest uses the moved legs, and reopening it all forgets the move" {
  with_everyone((team, others) => {
    id = till_in_two_legs(team, others)
    move_now(team.mia, id, hour(16), hour(13))
    match each("leg", "rest", "all") {
      "leg" => {
        open_id = reopen_leg_now(team.mia, id, hour(13))
        expect timesheet_of(team.mia) == [("Bo", hours(9, 13))]
        expect relay_of(team.ann, open_id) == [("Bo", hours(13, 16))]
        open = team.ann.send(Server.board.one(open_id))
        expect open.span == hours(13, 17) and open.gaps == [hours(16, 17)]
      }
      "rest" => {
        wait(25h)
        _ = cut_now(team.mia, id, hour(15))
        expect timesheet_of(team.mia) == [("Bo", hours(9, 13)), ("Cy", hours(13, 15))]
      }
      else => {
        reopen_now(team.mia, id)
        expect relay_of(team.ann, id) == bo_then_cy(hour(16))
      }
    }
  })
}

test "a handover moves in a part that hasn't started, and the other parts stay as they were" {
  with_everyone((team, others) => {
    id = post_till(team)
    offer_hours(team.bo, id, 9, 10)
    offer_hours(team.cy, id, 11, 16)
    offer_hours(others.di, id, 13, 17)
    split_now(others.max, id)
    wait(24h + 30m)
    late_id = team.ann.send(Server.board.parts(id))[2].id
    move_now(team.mia, late_id, hour(16), hour(14))
    expect relay_of(team.ann, late_id) == [("Cy", hours(11, 14)), ("Di", hours(14, 17))]
    expect team.ann.send(Server.board.upcoming()).map(part => (part.span, part.approved_by))
      == [(hours(9, 10), "Max"), (hours(10, 11), ""), (hours(11, 17), "Mia")]
    expect team.ann.send(Server.board.parts(late_id)).size == 3
  })
}

fn paid_in(month: Str, reader: TestClient) -> List<(Text, Int)> {
  sheet = reader.send(Server.timesheet.of_month(YearMonth.parse(month)))
  sheet.entries.map(entry => (entry.helper, entry.minutes))
}

const april = 30 * 24

// From 22:00 on March 31 until 06:00, with Bo until 04:00 and then Cy, who offered from 23:00.
fn cover_night(team: Team) -> Text {
  id = post_shift(team.ann, "Desk", april - 2, april + 6)
  offer_hours(team.bo, id, april - 2, april + 4)
  offer_hours(team.cy, id, april - 1, april + 6)
  approve_now(team.mia, id)
  id
}

test "a leg whose start is moved into another month is paid in that one" {
  with_team(team => {
    id = cover_night(team)
    expect paid_in("2027-04", team.mia) == [("Cy", 120)]
    move_now(team.mia, id, hour(april + 4), hour(april - 1))
    expect paid_in("2027-03", team.mia) == [("Bo", 60), ("Cy", 420)]
    expect paid_in("2027-04", team.mia).is_empty()
  })
}

// ## Through the page

const new_time = "Move to: Bo to Cy"
const typed_time = "Or type a time: Bo to Cy"
const move_button = "Move handover: Bo to Cy"

test "a manager picks a quarter hour and confirms both helpers' hours, and can do so again"
    with test_tabs {
  with_everyone((team, others) => {
    id = till_in_two_legs(team, others)
    address = "/shifts/{id}"
    expect [team.ann, team.bo].all(it => it.open_tab(address).count(css(".handover")) == 0)
    (tab, bos_hours, cys_hours) =
      (team.mia.open_tab(address), team.bo.open_tab("/mine"), team.cy.open_tab("/mine"))
    expect tab.is_visible("Handover from Bo to Cy at 4:00 PM")
    expect quarters_in(tab)
      == ["12", "1", "2", "3"].flat_map(h => ["00", "15", "30", "45"].map(m => "{h}:{m} PM"))

    tab.type(new_time, "1:00 PM")
    tab.click(move_button)
    expect tab.is_visible("Move the handover to 1:00 PM?")
    expect tab.screen().contains("Bo works 9:00 AM – 1:00 PM. Cy works 1:00 PM – 5:00 PM.")
    tab.click("Cancel")
    expect relay_of(team.ann, id) == bo_then_cy(hour(16))

    expect mail_from(() => {
      tab.click(move_button)
      tab.set_network(each(:ok, :lost_reply(1)))
      tab.click("Move")
      wait(45s)
    }) == ["bo: {working} 09:00–13:00.", "cy: {working} 13:00–17:00."]

    expect tab.is_visible("Mia approved this cover for Ann.")
    expect tab.texts(css(".relay .hours")) == ["9:00 AM – 1:00 PM", "1:00 PM – 5:00 PM"]
    expect [bos_hours, cys_hours].map(it => it.texts(css(".stats dd"))[0]) == ["4h", "4h"]
    expect quarters_in(tab).has("4:00 PM") and not quarters_in(tab).has("1:00 PM")

    tab.type(new_time, "2:30 PM")
    tab.click(move_button)
    tab.click("Move")
    wait(5s)
    expect [bos_hours, cys_hours].map(it => it.texts(css(".stats dd"))[0]) == ["5h 30m", "2h 30m"]

    tab.click("Reopen this leg: Cy, 2:30 PM – 5:00 PM")
    tab.click("Reopen")
    expect timesheet_of(team.mia) == bo_then_cy(hour(14) + 30)[..1]
  })
}

fn quarters_in(tab: BrowserTab) -> List<Text> { tab.texts(css(".handover option")) }

test "a manager can type any other minute, and is told why one can't be had" with test_tabs {
  with_everyone((team, others) => {
    id = till_in_two_legs(team, others)
    tab = team.mia.open_tab("/shifts/{id}")
    tab.type(typed_time, each("11:59", "16:00", "16:01", "03:00"))
    tab.click(move_button)
    expect tab.screen().contains("Choose another time from 12:00 PM to 4:00 PM. Both helpers")
    expect tab.count(css("dialog")) == 0

    tab.type(typed_time, "13:07")
    tab.click(move_button)
    expect tab.screen().contains("Bo works 9:00 AM – 1:07 PM. Cy works 1:07 PM – 5:00 PM.")
    tab.click("Move")
    expect relay_of(team.ann, id) == bo_then_cy(hour(13) + 7)
    expect tab.value(typed_time) == ""

    // Picking from the list afterward takes the place of what was typed.
    tab.type(typed_time, "13:08")
    tab.type(new_time, "2:00 PM")
    tab.click(move_button)
    expect tab.is_visible("Move the handover to 2:00 PM?")
  })
}

test "on a night shift, a typed time is on whichever day the handover can be" with test_tabs {
  with_team(team => {
    id = cover_night(team)
    (typed, to) = each(("23:05", hour(april - 1) + 5), ("00:05", hour(april) + 5))
    tab = team.mia.open_tab("/shifts/{id}")
    expect quarters_in(tab)[3..5] == ["11:45 PM", "Thu 12:00 AM"]
    tab.type(typed_time, typed)
    tab.click(move_button)
    tab.click("Move")
    expect relay_of(team.ann, id)[1] == ("Cy", Span { start: to, end: hour(april + 6) })
  })
}

test "a handover that has no quarter hour to move to can still be moved by a few minutes"
    with test_tabs {
  with_everyone((team, others) => {
    id = post_till(team)
    offer_hours(team.bo, id, 9, 13)
    team.cy.send(Server.offers.add(id, Span { start: hour(13) - 10, end: hour(17) }))
    approve_now(others.max, id)
    tab = team.mia.open_tab("/shifts/{id}")
    expect tab.is_visible("There's no quarter hour that it can be moved to.")
    tab.type(typed_time, "12:50")
    tab.click(move_button)
    tab.click("Move")
    expect relay_of(team.ann, id) == bo_then_cy(hour(13) - 10)
  })
}

test "the page leaves out the times at which the helper is on another shift" with test_tabs {
  with_everyone((team, others) => {
    id = till_in_two_legs(team, others)
    tab = team.mia.open_tab("/shifts/{id}")
    _ = cover_all(team, others.di, team.cy, "Bar", 14, 15)
    wait(5s)
    expect quarters_in(tab) == ["3:00 PM", "3:15 PM", "3:30 PM", "3:45 PM"]
  })
}

test "each handover is listed, and the page says so if one has no other time" with test_tabs {
  with_everyone((team, others) => {
    id = post_till(team)
    approve_bo_twice(team, others, id)
    tab = team.mia.open_tab("/shifts/{id}")
    expect tab.texts(css(".handover h3"))
      == ["Handover from Bo to Cy at 12:00 PM", "Handover from Cy to Bo at 2:00 PM"]
    expect quarters_in(tab) == ["11:00 AM", "11:15 AM", "11:30 AM", "11:45 AM"]
    expect tab.has_text(
      css(".handover", showing: "Cy to Bo"),
      "There's no other time for this handover.",
    )
    tab.click(move_button)
    expect tab.screen()
      .contains("Bo works 9:00 AM – 11:00 AM and 2:00 PM – 5:00 PM. Cy works 11:00 AM")
  })
}

test "two offers that only meet leave their handover no other time" with test_tabs {
  with_everyone((team, others) => {
    id = post_till(team)
    offer_hours(team.bo, id, 9, 13)
    offer_hours(team.cy, id, 13, 17)
    approve_now(others.max, id)
    tab = team.mia.open_tab("/shifts/{id}")
    expect tab.is_visible("There's no other time for this handover.")
    expect tab.count(css(".handover button")) == 0
  })
}

test "a shift that one person covers, or that's open or under way, has no handover to move"
    with test_tabs {
  with_everyone((team, others) => {
    id = post_till(team)
    case = each("alone", "open", "under way")
    offer_hours(team.bo, id, 9, if case == "alone" { 17 } else { 16 })
    offer_hours(team.cy, id, 12, 17)
    if case != "open" { approve_now(others.max, id) }
    if case == "under way" { wait(24h) }
    tab = team.mia.open_tab("/shifts/{id}")
    expect tab.count(css(".relay")) == 1 and tab.count(css(".handover")) == 0
    expect move_now(team.mia, id, hour(16), hour(13)) fails e and e.kind is :invalid | :forbidden
  })
}

test "a press is stopped once if another manager has moved the handover since the page loaded"
    with test_tabs {
  with_everyone((team, others) => {
    id = till_in_two_legs(team, others)
    tab = team.mia.open_tab("/shifts/{id}")
    move_now(others.max, id, hour(16), hour(14))
    wait(5s)
    for handover in [hour(14), hour(13)] {
      tab.type(new_time, "1:00 PM")
      tab.click(move_button)
      tab.click("Move")
      expect relay_of(team.ann, id) == bo_then_cy(handover)
      expect tab.screen().contains("this has changed since you opened it") == (handover == hour(14))
    }
  })
}

test "a manager is told if the relay changes while they're confirming a move" with test_tabs {
  with_everyone((team, others) => {
    id = till_in_two_legs(team, others)
    tab = team.mia.open_tab("/shifts/{id}")
    tab.click(move_button)
    if each(true, false) {
      reopen_now(others.max, id)
    } else {
      move_now(others.max, id, hour(16), hour(14))
    }

    wait(2s)
    expect tab.screen().contains("This page changed before you could answer")
    expect tab.count(css("dialog")) == 0
  })
}

test "a move that another overtakes on its way is refused, and says why" with test_tabs {
  with_everyone((team, others) => {
    id = till_in_two_legs(team, others)
    tab = team.mia.open_tab("/shifts/{id}")
    tab.click(move_button)
    tab.set_network(:late_request(2s))
    tab.click("Move")
    move_now(others.max, id, hour(16), hour(14))
    expect becomes_true(10s, () => tab.screen().contains("its relay have changed"))
    expect relay_of(team.ann, id) == bo_then_cy(hour(14))
  })
}
