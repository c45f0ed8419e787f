// What pages and refusals say about a shift that has been cut or split.
import calls { Seen }
import test_tabs { css }
import time { Date, YearMonth }
import server/scenarios { checkpoint, wait }
import ../share/spans
import ./approvals
import ./board
import ./offers
import ./shifts { NewShift }
import ./timesheet
import ./scenes/steps {
  approve_now, choose_zone, cut_now, hour, hours, move_now, new_shift, offer_hours, parts_seen_by,
  post_shift, reopen_leg_now, reopen_now, seen_by, split_now, take_off, timesheet_of,
}
import ./scenes/team { with_everyone, with_team }
import ./scenes/till { middle_for_ed, post_till, till_under_way }
import ./scenes/users { signed_in }

with scenarios

// ## Listing the parts

test "each half of a cut lists all the parts, even those that are over or off" with test_tabs {
  with_everyone((team, others) => {
    id = till_under_way(team, others)
    tab = team.bo.open_tab("/shifts/{id}")
    expect tab.count(css(".parts")) == 0 and team.bo.send(Server.board.parts(id)).is_empty()
    tab.close()

    last = cut_now(team.mia, id, hour(14))
    middle = cut_now(team.mia, id, hour(11))
    approve_now(team.mia, middle)
    wait(1h)
    third = cut_now(team.mia, middle, hour(13))
    take_off(team.ann, last)
    _ = post_shift(team.ann, "Till", 17, 18)

    expect team.bo.open_tab("/").texts(css(".part-of"))
      == ["Part of 9:00 AM – 5:00 PM", "Part of 9:00 AM – 5:00 PM"]
    for part_id in [id, middle, third, last] {
      page = team.bo.open_tab("/shifts/{part_id}")
      expect page.texts(css(".parts h2")) == ["Part of 9:00 AM – 5:00 PM"]
      expect page.texts(css(".parts a, .parts .badge")) == [
        "9:00 AM – 11:00 AM", "Covered",
        "11:00 AM – 1:00 PM", "Covered",
        "1:00 PM – 2:00 PM", "Ready to approve",
        "2:00 PM – 5:00 PM", "Off the board",
      ]
      page.click("1:00 PM – 2:00 PM")
      expect page.address() == "/shifts/{third}"
    }
  })
}

test "a part that begins after the clocks change has the hours as they were posted" with test_tabs {
  with_team(team => {
    choose_zone(team.mia, "Europe/Berlin")
    night = NewShift { ..new_shift("Desk", 22, 32), day: Date { year: 2027, month: 3, day: 27 } }
    id = team.ann.send(Server.shifts.post(night))
    span = team.ann.send(Server.board.one(id)).span
    team.bo.send(Server.offers.add(id, span))
    approve_now(team.mia, id)
    wait(spans.moment_of(span.start) - Moment.from_ms(checkpoint().at))

    _ = cut_now(signed_in("mia"), id, span.end - 60)
    expect signed_in("bo").open_tab("/").texts(css(".part-of"))
      == ["Part of 10:00 PM – 8:00 AM", "Part of Sat 10:00 PM – 8:00 AM"]
  })
}

test "a part belongs to the day that it starts on, and its only leg makes no new part"
    with test_tabs {
  with_team(team => {
    april = 30 * 24
    id = post_shift(team.ann, "Till", april - 2, april + 6)
    offer_hours(team.bo, id, april, april + 6)
    split_now(team.mia, id)
    tab = team.cy.open_tab("/")
    expect tab.texts(css(".agenda h2, .shift .badge, .shift .hours, .part-of")) == [
      "Wednesday Mar 31", "2h to cover", "10:00 PM – 12:00 AM", "Part of 10:00 PM – 6:00 AM",
      "Thursday Apr 1", "Covered", "12:00 AM – 6:00 AM", "Part of Wed 10:00 PM – 6:00 AM",
    ]
    sheet = team.bo.send(Server.timesheet.of_month(YearMonth.parse("2027-04")))
    expect sheet.entries.map(entry => entry.minutes) == [360] and timesheet_of(team.bo).is_empty()

    night_id = parts_seen_by(team.ann, id)[1].id
    expect reopen_leg_now(team.mia, night_id, hour(april)) == night_id
    parts = parts_seen_by(team.ann, id)
    expect parts.size == 2 and parts.all(it => it.stage is :needs_cover and it.lanes.is_empty())
  })
}

// ## Calling it a part

test "a helper's pages say that it's just this part that doesn't need them" with test_tabs {
  with_everyone((team, others) => {
    middle_id = middle_for_ed(team, others)
    approve_now(team.mia, middle_id)
    not_needed = "You aren't needed for this part."
    expect others.di.open_tab("/shifts/{middle_id}").texts(css(".verdict")) == [not_needed]
    expect others.di.open_tab("/mine").texts(css(".mine"))
      == [not_needed, "You're on for 3:00 PM – 5:00 PM."]
  })
}

test "a backup is told that it's this part's relay, and an offer can be of the whole part"
    with test_tabs {
  with_everyone((team, others) => {
    id = post_till(team)
    offer_hours(team.bo, id, 13, 17)
    split_now(team.mia, id)
    offer_hours(team.cy, id, 9, 13)
    offer_hours(others.di, id, 10, 11)

    backup = "You're a backup, since this part's relay doesn't need your hours right now."
    expect others.di.open_tab("/shifts/{id}").texts(css(".verdict")) == [backup]
    expect others.di.open_tab("/mine").texts(css(".mine")) == [backup]
    expect others.ed.open_tab("/shifts/{id}").texts(css(".helper button")).has("Whole part")
  })
}

test "a refusal on a part says that it's about the part" {
  with_team(team => {
    id = post_till(team)
    offer_hours(team.bo, id, 9, 13)
    split_now(team.mia, id)
    expect offer_hours(team.cy, id, 9, 10) fails e and e.message == "This part is already covered."

    open_id = parts_seen_by(team.ann, id)[1].id
    expect offer_hours(team.cy, open_id, 12, 15) fails e
      and e.message == "Those hours aren't all in the part."
    expect split_now(team.mia, open_id) fails e
      and e.message == "Nobody can cover any of this part yet."
    expect move_now(team.mia, open_id, hour(14), hour(15)) fails e
      and e.message == "This part is open, so it has no handover to move."
  })
}

fn speaks_of_whole(text: Str) -> Bool {
  ["this shift", "the shift", "whole shift", "reopen shift"].any(
    words => text.lower_ascii().contains(words)
  )
}

// The part is from 9 to 13, and Mia is its backup.
test "however a part stands, no page, dialog or refusal calls it the shift" with test_tabs {
  set_time_limit(2m)
  with_team(team => {
    id = post_till(team)
    offer_hours(team.bo, id, 9, 12)
    offer_hours(team.cy, id, 10, 13)
    offer_hours(team.mia, id, 10, 11)
    split_now(team.mia, id)
    (is_open, is_off) = each((false, false), (true, false), (true, true))
    if is_open { reopen_now(team.mia, id) }
    if is_off { take_off(team.mia, id) }
    wait(each(0s, 25h, 30h))

    for reader in [team.ann, team.bo, team.mia] {
      tab = reader.open_tab("/shifts/{id}")
      for button in tab.texts(css("main button")).filter(it => opens_more(it)) {
        tab.click(css("main button", text: button))
        expect not speaks_of_whole(tab.screen())
        if tab.is_visible("Cancel") { tab.click("Cancel") }
      }

      expect not speaks_of_whole(tab.screen() + reader.open_tab("/mine").screen())
      seen = Seen.of(seen_by(reader, id))
      for reply in [
        reader.post_call(Server.offers.add(id, hours(9, 17))),
        reader.post_call(Server.approvals.reopen_rest(seen, hour(17))),
        reader.post_call(Server.approvals.reopen_leg(seen, hour(if is_open { 9 } else { 10 }))),
        reader.post_call(Server.approvals.move_handover(seen, hour(9), hour(10))),
      ] {
        expect reply.status() >= 400 and not speaks_of_whole(reply.text_at("message"))
      }
    }
  })
}

fn opens_more(button: Str) -> Bool {
  button != "Reopen this leg"
    and ["Reopen", "Take", "Move", "Offer more"].any(it => button.starts_with(it))
}
