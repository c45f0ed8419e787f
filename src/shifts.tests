import json
import test_tabs { css }
import server/scenarios { Reply, TestClient, kill, start, wait }
import ./board
import ./scenes/steps {
  approve_now, choose_zone, fill_in, hours, new_shift, offer_hours, post_shift, split_now,
  stage_now, stages_of, take_off,
}
import ./scenes/team { with_everyone, with_team }
import ./scenes/till { post_till, ready_till, till_with_gap }

with scenarios

test "a shift is typed and shown on the workplace's clock, and not the device's" with test_tabs {
  with_team(team => {
    choose_zone(team.mia, "America/New_York")
    tab = team.ann.open_tab("/")
    tab.click("Post a shift")
    fill_in(tab, "2027-03-02", "22:00", "06:00")
    expect tab.is_visible("This shift ends the next day.")
    tab.click("Post shift")
    expect tab.texts(css(".hours")) == ["10:00 PM – 6:00 AM"]
    expect team.bo.send(Server.board.upcoming())[0].span == hours(27, 35)
  })
}

// Both places changed their rules in 2026, after the simulated browser's were written.
test "hours are shown as they were typed, even if the browser's zones are out of date"
    with test_tabs {
  with_team(team => {
    choose_zone(team.mia, each("America/Vancouver", "Africa/Casablanca"))
    owner = team.ann.open_tab("/post")
    fill_in(owner, "2027-12-01", "09:00", "17:00")
    owner.click("Post shift")
    expect owner.is_visible("Wednesday, Dec 1 · 9:00 AM – 5:00 PM")

    helper = team.bo.open_tab(owner.address())
    helper.click("Offer these hours")
    team.mia.open_tab(owner.address()).click("Approve relay")
    helper.visit("/mine")
    expect helper.is_visible("You're on for 9:00 AM – 5:00 PM.")
    helper.visit("/timesheet?month=2027-12")
    expect helper.is_visible("Wednesday, Dec 1 · 9:00 AM – 5:00 PM")
  })
}

test "the first day that can be chosen is the workplace's today" with test_tabs {
  with_team(team => {
    choose_zone(team.mia, "Pacific/Honolulu")
    expect team.ann.open_tab("/post").attribute("Day", "min") == "2027-02-28"
  })
}

test "a time that has passed is refused, and what was typed stays" with test_tabs {
  with_team(team => {
    tab = team.ann.open_tab("/post")
    fill_in(tab, "2027-03-01", "09:00", "17:00")
    tab.click("Post shift")
    expect tab.is_visible("That time has already passed.") and tab.value("Job") == "Night desk"
  })
}

test "a shift is posted once if the reply is lost, and lasts through a restart" with test_tabs {
  with_team(team => {
    tab = team.ann.open_tab("/post")
    fill_in(tab, "2027-03-02", "09:00", "17:00")
    tab.set_network(:lost_reply(1))
    tab.click("Post shift")
    wait(45s)
    expect tab.address() != "/post"
    kill()
    start([])
    expect team.ann.send(Server.board.upcoming()).size == 1
  })
}

test "nobody posts the same hours twice, or a shift that's years ahead" {
  with_team(team => {
    _ = post_shift(team.ann, "Till", 9, 17)
    expect post_shift(team.ann, "Bar", 16, 20) fails e
      and e.message == "You've already posted a shift at that time."
    _ = post_shift(team.ann, "Bar", 17, 20)
    _ = post_shift(team.bo, "Till", 9, 17)

    distant = NewShift { ..new_shift("Till", 9, 17), day: Date { year: 2072, month: 3, day: 2 } }
    expect team.ann.send(Server.shifts.post(distant)) fails e
      and e.message == "That day is over a year ahead."
  })
}

test "a shift may start a year ahead, even across a leap day, but no further" {
  with_team(team => {
    next_march = NewShift { ..new_shift("Till", 9, 10), day: Date { year: 2028, month: 3, day: 1 } }
    _ = team.ann.send(Server.shifts.post(next_march))
    a_minute_later = NewShift { ..next_march, starts: TimeOfDay.of(9, 1, 0) else never }
    expect team.bo.send(Server.shifts.post(a_minute_later)) fails e
      and e.message == "That day is over a year ahead."
  })
}

test "the time zone is fixed until the last shift on the board has ended" {
  with_team(team => {
    _ = post_shift(team.ann, "Till", 9, 17)
    expect choose_zone(team.mia, "Europe/Berlin") fails e and e.message.contains("can't change")
    wait(33h)
    choose_zone(team.mia, "Europe/Berlin")
  })
}

test "an owner takes a shift off the board, and can then post those hours again" with test_tabs {
  with_team(team => {
    id = ready_till(team)
    tab = team.ann.open_tab("/shifts/{id}")
    tab.click("Take off the board")
    tab.click("Take it off")
    expect tab.is_visible("This shift no longer needs cover.")
    expect team.bo.open_tab("/shifts/{id}").is_visible("You aren't needed for this shift.")
    expect team.bo.send(Server.board.upcoming()).is_empty()

    expect approve_now(team.mia, id) fails e and e.message == "This shift is off the board."
    expect offer_hours(team.mia, id, 9, 17) fails e and e.message == "This shift is off the board."
    _ = post_shift(team.ann, "Till", 9, 17)
  })
}

test "a coworker can't take a shift off the board, and nobody can once it's covered"
    with test_tabs {
  with_team(team => {
    id = ready_till(team)
    expect not team.bo.open_tab("/shifts/{id}").is_visible("Take off the board")
    expect take_off(team.bo, id) fails e and e.message == "That isn't your shift."
    approve_now(team.mia, id)
    expect take_off(each(team.ann, team.mia), id) fails e
      and e.message == "It's covered, so a manager has to reopen it."
  })
}

test "a shift isn't taken off the board for other hours than those that it has" {
  with_team(team => {
    seen = SeenHours { id: ready_till(team), span: each(hours(9, 18), hours(8, 17)) }
    expect each(team.ann, team.mia).send(Server.shifts.cancel(Seen.of(seen))) fails e
      and e.message == "This shift's hours have changed, so it wasn't taken off the board."
    expect team.bo.send(Server.board.upcoming()).size == 1
  })
}

test "what's left of a shift that started without cover can be posted again" {
  with_team(team => {
    _ = post_shift(team.ann, "Till", 9, 17)
    wait(25h)
    _ = post_shift(team.ann, "Till", 12, 17)
  })
}

test "a note is for everyone, and a reason is for its owner and the managers" with test_tabs {
  with_team(team => {
    owner = team.ann.open_tab("/post")
    fill_in(owner, "2027-03-02", "09:00", "17:00")
    owner.type("Note for your coworkers (optional)", "Bring keys")
    owner.type("Private reason, for managers only (optional)", "Dentist")
    owner.click("Post shift")
    expect owner.texts(css(".note")) == ["Bring keys", "For managers Dentist"]
    expect team.mia.open_tab(owner.address()).texts(css(".note")) == owner.texts(css(".note"))
    expect team.bo.open_tab(owner.address()).texts(css(".note")) == ["Bring keys"]
  })
}

// The page's own types would stop a bad job, so this calls the server directly.
fn post_job(owner: TestClient, job: Str) -> Reply {
  body =
    json.fill(`{"new": {"job": ?, "day": "2027-03-02", "starts": "09:00", "ends": "17:00"}}`, job)
  owner.post("/_calls/shifts/post", body)
}

test "a job has to be on one line, and may have accents and dashes" {
  with_team(team => {
    refusal = post_job(team.ann, "Bar{each("\n", "\r", "\t", "\u{85}", "\u{2028}")}Stay home")
    expect refusal.status() == 400 and refusal.text_at("field") == "new.job"
    expect post_job(team.ann, "Café – bar").status() == 200
    expect team.bo.send(Server.board.upcoming()).map(shift => shift.job) == ["Café – bar"]
  })
}

// ## Taking a shift off just after a split

test "a shift that's split while its owner is confirming isn't taken off" with test_tabs {
  with_team(team => {
    id = post_till(team)
    offer_hours(team.cy, id, 11, 17)
    tab = team.ann.open_tab("/shifts/{id}")
    tab.click("Take off the board")
    split_now(team.mia, id)
    wait(5s)
    tab.click("Take it off")
    expect stage_now(team.ann, id) is :needs_cover

    tab.click("Take off the board")
    tab.click("Take it off")
    expect stages_of(team.ann, id) == [(hours(9, 11), :canceled), (hours(11, 17), :covered)]
  })
}

test "an owner who takes off a shift that has been split isn't told that it's covered" {
  with_everyone((team, others) => {
    seen = Seen.of(SeenHours { id: till_with_gap(team, others), span: hours(9, 17) })
    split_now(team.mia, seen.value.id)
    expect team.ann.send(Server.shifts.cancel(seen)) fails e
      and e.message == "This shift's hours have changed, so it wasn't taken off the board."
    expect team.bo.send(Server.shifts.cancel(seen)) fails e and e.kind is :forbidden
  })
}
