import test_tabs
import time { Date }
import server/scenarios { checkpoint, kill, set_peer, start, wait }
import ../share/spans { Span }
import ./alerts
import ./board
import ./offers
import ./people
import ./shifts { NewShift }
import ./scenes/inbox { Email, emails_from, mail_from, refuse_mail_to, shift_is_ready }
import ./scenes/steps {
  approve_now, choose_zone, cut_now, hour, hours, move_now, new_shift, offer_hours, post_shift,
  reopen_leg_now, reopen_now, split_now, take_off, turn_down_now,
}
import ./scenes/team { Team, with_everyone, with_team }
import ./scenes/till { post_till, ready_till }
import ./scenes/users { id_of, signed_in }

with scenarios

const not_needed = "Thanks for offering. You aren't needed for this shift."
const on_hold = "This shift was reopened. Your offer still stands."
const yours_again = "It's yours again until a new relay is approved."

test "each helper is told their own hours, and again if the shift is reopened or taken off" {
  with_team(team => {
    id = ready_till(team)
    expect mail_from(() => approve_now(team.mia, id)) == [
      "ann: A manager has approved cover for all of it.",
      "bo: You're working Tuesday 09:00–14:00.",
      "cy: You're working Tuesday 14:00–17:00.",
    ]
    expect mail_from(() => reopen_now(team.mia, id))
      == ["ann: {yours_again}", "bo: {on_hold}", "cy: {on_hold}"]
    expect mail_from(() => turn_down_now(team.mia, id, id_of(team.mia, "bo")))
      == ["bo: {not_needed}"]
    expect mail_from(() => take_off(team.mia, id))
      == ["ann: It wasn't covered, so it stays with you.", "cy: {not_needed}"]
  })
}

fn subjects_from(step: fn()) -> List<Text> {
  emails_from(step).map(email => "{email.to}: {email.subject}")
}

test "each step from posting a shift to taking it off has a subject of its own" {
  with_everyone((team, others) => {
    others.di.send(Server.alerts.switch(true))
    expect subjects_from(() => { _ = post_till(team) }) == ["di: Cover wanted: Tuesday, Mar 2"]

    id = team.ann.send(Server.board.upcoming())[0].id
    offer_hours(team.bo, id, 9, 16)
    expect subjects_from(() => offer_hours(team.cy, id, 12, 17))
      == ["max: Ready to approve: Tuesday, Mar 2", "mia: Ready to approve: Tuesday, Mar 2"]
    expect subjects_from(() => approve_now(team.mia, id)) == [
      "ann: Your shift is covered: Tuesday, Mar 2",
      "bo: Relay approved: Tuesday, Mar 2",
      "cy: Relay approved: Tuesday, Mar 2",
    ]
    expect subjects_from(() => move_now(team.mia, id, hour(16), hour(13)))
      == ["bo: A handover moved: Tuesday, Mar 2", "cy: A handover moved: Tuesday, Mar 2"]
    expect subjects_from(() => reopen_now(team.mia, id)) == [
      "ann: Your shift was reopened: Tuesday, Mar 2",
      "bo: Your hours are on hold: Tuesday, Mar 2",
      "cy: Your hours are on hold: Tuesday, Mar 2",
      "max: Ready to approve: Tuesday, Mar 2",
    ]
    expect subjects_from(() => take_off(team.mia, id)) == [
      "ann: Your shift is off the board: Tuesday, Mar 2",
      "bo: You aren't needed: Tuesday, Mar 2",
      "cy: You aren't needed: Tuesday, Mar 2",
    ]
  })
}

test "when a helper leaves, the rest of their relay is told, and they aren't" {
  with_team(team => {
    approve_now(team.mia, ready_till(team))
    expect mail_from(() => team.mia.send(Server.people.set_disabled(id_of(team.mia, "bo"), true)))
      == ["ann: {yours_again}", "cy: {on_hold}"]
  })
}

test "a new shift is emailed only to the coworkers who have asked for that" with test_tabs {
  with_team(team => {
    tabs = [team.ann, team.bo, team.cy].map(worker => worker.open_tab("/"))
    for tab in tabs { tab.click("Email me new shifts") }
    tabs[2].click("Email me new shifts")
    expect tabs.map(tab => tab.is_checked("Email me new shifts")) == [true, true, false]
    expect mail_from(() => { _ = post_shift(team.ann, "Till", 9, 17) })
      == ["bo: A coworker needs cover. Any hours help."]
  })
}

test "someone who is no longer on the team isn't emailed about new shifts" {
  with_team(team => {
    for worker in [team.bo, team.cy] { worker.send(Server.alerts.switch(true)) }
    bo_id = id_of(team.mia, "bo")
    signed_in("admin")
      .send(each(Server.people.set_disabled(bo_id, true), Server.people.set_role(bo_id, :newcomer)))
    expect mail_from(() => { _ = post_shift(team.ann, "Till", 9, 17) })
      == ["cy: A coworker needs cover. Any hours help."]
  })
}

test "a backup is told of the approval, and nobody is told when they leave" {
  with_team(team => {
    (admin, id) = (signed_in("admin"), ready_till(team))
    offer_hours(team.mia, id, 15, 16)
    expect mail_from(() => approve_now(admin, id)).last() == "mia: {not_needed}"
    expect mail_from(() => admin.send(Server.people.set_disabled(id_of(admin, "mia"), true)))
      .is_empty()
  })
}

test "a helper who is turned down twice is told once" {
  with_team(team => {
    (id, bo_id) = (ready_till(team), id_of(team.mia, "bo"))
    expect mail_from(() => turn_down_now(team.mia, id, bo_id)) == ["bo: {not_needed}"]
    expect mail_from(() => turn_down_now(team.mia, id, bo_id)).is_empty()
  })
}

test "a helper whose leg is after midnight is told the right day" with test_tabs {
  with_team(team => {
    id = post_shift(team.ann, "Night desk", 22, 30)
    offer_hours(team.bo, id, 22, 26)
    offer_hours(team.cy, id, 23, 30)
    expect mail_from(() => approve_now(team.mia, id))[1..]
      == ["bo: You're working Tuesday 22:00–02:00.", "cy: You're working Wednesday 02:00–06:00."]
    expect team.cy.open_tab("/mine").is_visible("You're on for Wed 2:00 AM – 6:00 AM.")
  })
}

test "a handover in the hour that the clocks repeat says which time is meant" with test_tabs {
  with_team(team => {
    choose_zone(team.mia, "Europe/Berlin")
    night = NewShift { ..new_shift("Desk", 22, 30), day: Date { year: 2027, month: 10, day: 30 } }
    id = team.ann.send(Server.shifts.post(night))
    Span { start, end } = team.ann.send(Server.board.one(id)).span
    team.bo.send(Server.offers.add(id, Span { start, end: start + 330 }))
    team.cy.send(Server.offers.add(id, Span { start: start + 270, end }))
    expect mail_from(() => approve_now(team.mia, id))[1..] == [
      "bo: You're working Saturday 22:00–02:30 (new time).",
      "cy: You're working Sunday 02:30 (new time)–06:00.",
    ]

    tab = team.cy.open_tab("/shifts/{id}")
    expect tab.is_visible("You're on for Sun 2:30 AM (new time) – 6:00 AM.")
    expect tab.screen().contains("You offered Sun 2:30 AM (old time) – 6:00 AM")
  })
}

test "an email's hours are on the workplace's clock" {
  with_team(team => {
    choose_zone(team.mia, "Asia/Tokyo")
    id = post_shift(team.ann, "Till", 18, 22)
    offer_hours(team.bo, id, 9, 13)
    expect mail_from(() => approve_now(team.mia, id))[1]
      == "bo: You're working Tuesday 18:00–22:00."
  })
}

test "an email that's held up lasts through a restart, and says how things stand by then" {
  with_team(team => {
    set_peer("smtp", :down)
    id = ready_till(team)
    approve_now(team.mia, id)
    reopen_now(team.mia, id)
    turn_down_now(team.mia, id, id_of(team.mia, "cy"))
    wait(1s)
    kill()

    since = checkpoint()
    set_peer("smtp", :ok)
    start([])
    wait(15m)
    expect since.outgoing_calls("MAIL bo@example.com").map(it => it.body.starts_with(on_hold))
      == [true, true]
    expect since.outgoing_calls("MAIL mia@example.com").is_empty()
  })
}

test "an email that's held up is dropped if its shift no longer needs cover" {
  with_team(team => {
    team.bo.send(Server.alerts.switch(true))
    set_peer("smtp", :down)
    take_off(team.ann, post_shift(team.ann, "Till", 9, 17))
    _ = post_shift(team.ann, "Bar", 9, 17)
    wait(1s)

    since = checkpoint()
    set_peer("smtp", :ok)
    wait(15m)
    expect since.outgoing_calls("MAIL bo@example.com").map(it => it.body.contains("Bar")) == [true]
  })
}

test "offering and withdrawing over and over doesn't flood a manager" {
  with_team(team => {
    (id, since) = (post_shift(team.ann, "Till", 9, 17), checkpoint())
    for _ in 0..30 {
      offer_hours(team.bo, id, 9, 17)
      wait(1s)
      team.bo.send(Server.offers.withdraw(id, hours(9, 17)))
    }

    expect since.outgoing_calls("MAIL mia@example.com").size == 20
    expect mail_from(() => offer_hours(team.bo, post_shift(team.ann, "Bar", 18, 22), 18, 22))
      == ["mia: {shift_is_ready}"]
  })
}

type Prank = offer | withdraw | post | take_off

test "no moves that a worker repeats flood anyone, or crowd out other news" (pranks: [Prank; 3]) {
  set_time_limit(2m)
  with_team(team => {
    team.cy.send(Server.alerts.switch(true))
    till = post_shift(team.ann, "Till", 9, 17)
    wait(1s)

    since = checkpoint()
    var bar = ""
    for round in 0..25 {
      for prank in pranks {
        match prank {
          :offer => _ = team.bo.post_call(Server.offers.add(till, hours(9, 17)))
          :withdraw => _ = team.bo.post_call(Server.offers.withdraw(till, hours(9, 17)))
          :post => bar = post_shift(team.bo, "Bar", 24 + round, 25 + round) catch _ { continue }
          :take_off => take_off(team.bo, bar) catch _ { continue }
        }

        wait(1s)
      }
    }

    for name in ["ann", "cy", "mia"] {
      expect since.outgoing_calls("MAIL {name}@example.com").size <= 20
    }

    expect mail_from(() => { _ = post_shift(team.ann, "Van", 18, 22) })
      == ["cy: A coworker needs cover. Any hours help."]
  })
}

test "tries that fail don't count as emails, however long the outage" {
  with_team(team => {
    set_peer("smtp", :down)
    _ = ready_till(team)
    wait(20h)

    since = checkpoint()
    set_peer("smtp", :ok)
    wait(15m)
    expect since.outgoing_calls("MAIL mia@example.com").size == 1
  })
}

test "a helper is told of every decision, however many there are" {
  with_team(team => {
    (id, since) = (ready_till(team), checkpoint())
    for _ in 0..12 {
      approve_now(team.mia, id)
      reopen_now(team.mia, id)
    }

    wait(30s)
    expect since.outgoing_calls("MAIL bo@example.com").size == 24
  })
}

// ## Mail that the relay refuses

type Decision = approve | approve_covered | turn_down | take_off | reopen | reopen_leg | move | cut

// Ann's shift is on Saturday, so it outlasts three days of tries. Bo offers until 14, and Cy
// from 12.
fn saturday_shift(team: Team, until: Int) -> Text {
  id = post_shift(team.ann, "Till", saturday + 9, saturday + until)
  offer_hours(team.bo, id, saturday + 9, saturday + 14)
  offer_hours(team.cy, id, saturday + 12, saturday + 17)
  id
}

const saturday = 4 * 24

// The relay refuses Cy's address from just before a decision that he's to be told of.
fn decide_unheard(team: Team, decision: Decision, code: Int) {
  id = saturday_shift(team, if decision is :approve_covered { 18 } else { 17 })
  if decision is :reopen | :reopen_leg | :move | :cut { approve_now(team.mia, id) }
  wait(if decision is :cut { 121h } else { 30s })
  refuse_mail_to("cy", code)
  match decision {
    :approve => approve_now(team.mia, id)
    :approve_covered => split_now(team.mia, id)
    :turn_down => turn_down_now(team.mia, id, id_of(team.mia, "cy"))
    :take_off => take_off(team.mia, id)
    :reopen => reopen_now(team.mia, id)
    :reopen_leg => _ = reopen_leg_now(team.mia, id, hour(saturday + 14))
    :move => move_now(team.mia, id, hour(saturday + 14), hour(saturday + 13))
    :cut => _ = cut_now(team.mia, id, hour(saturday + 13))
  }
}

// How many emails Cy gets in the quarter hour after the relay stops refusing him.
fn count_after(refused_for: Duration) -> Int {
  since = checkpoint()
  wait(refused_for)
  set_peer("smtp", :ok)
  wait(15m)
  since.outgoing_calls("MAIL cy@example.com").size
}

test "news of every kind of decision arrives once, soon after the relay stops refusing it" {
  set_time_limit(2m)
  with_team(team => {
    decide_unheard(team, each(Decision.all), 550)
    expect count_after(each(1m, 3h)) == 1
  })
}

test "whatever the refusal, news of a decision is still tried every quarter hour on the third day" {
  set_time_limit(2m)
  with_team(team => {
    decide_unheard(team, :move, each(421, 450, 451, 452, 500, 501, 530, 550, 551, 552, 553, 554))
    expect count_after(each(20m, 71h)) == 1
  })
}

test "the tries stop after about three days, or once the hours have ended" {
  with_team(team => {
    (decision, refused_for) = each((Decision.move, 74h), (Decision.cut, 7h + 15m))
    decide_unheard(team, decision, each(450, 550))
    wait(refused_for)
    since = checkpoint()
    wait(1h)
    expect not since.was_logged("shift-notices") and count_after(0s) == 0
  })
}

test "many refused emails hold up nobody else's, and are all sent in the end" {
  with_team(team => {
    id = saturday_shift(team, 17)
    approve_now(team.mia, id)
    wait(30s)
    refuse_mail_to("cy", 550)
    for i in 0..40 {
      since = checkpoint()
      move_now(team.mia, id, hour(saturday + 14) - i, hour(saturday + 14) - i - 1)
      wait(2s)
      expect since.outgoing_calls("MAIL bo@example.com").size == 1
    }

    expect count_after(1h) == 40
  })
}

test "a refused email that a shift wants cover isn't tried again" {
  with_team(team => {
    team.cy.send(Server.alerts.switch(true))
    refuse_mail_to("cy", 550)
    _ = post_shift(team.ann, "Till", 9, 17)
    expect count_after(1m) == 0
  })
}
