import server/scenarios { checkpoint, set_peer, wait }
import ./alerts
import ./people
import ./scenes/inbox { all_mail_from, mail_from, part_is_ready, shift_is_ready }
import ./scenes/steps { approve_now, offer_hours, post_shift, reopen_now, stage_now, take_off }
import ./scenes/team { cover_all, with_everyone, with_team }
import ./scenes/till { post_till, ready_till }
import ./scenes/users { id_of }

with scenarios

fn managers_mail(step: fn()) -> List<Text> {
  all_mail_from(step).filter(line => line.starts_with("max") or line.starts_with("mia"))
}

test "every manager is told when a shift is ready because its helper's own is covered or gone" {
  with_everyone((team, _) => {
    (anns, bos) = (post_shift(team.ann, "Till", 9, 17), post_shift(team.bo, "Bar", 9, 17))
    offer_hours(team.ann, bos, 9, 17)
    offer_hours(team.cy, anns, 9, 17)
    expect stage_now(team.mia, bos) is :needs_cover

    wait(30s)
    since = checkpoint()
    told = managers_mail(() => match each(0..3) {
      0 => approve_now(team.mia, anns)
      1 => take_off(team.ann, anns)
      else => take_off(team.mia, anns)
    })

    expect told == ["max: {shift_is_ready}", "mia: {shift_is_ready}"]
    expect since.outgoing_calls("MAIL mia@example.com")[0].contains("Bo's shift: Bar")
  })
}

test "a manager is told when a reopening frees the helper that another shift needed" {
  with_team(team => {
    (till, bar) = (ready_till(team), post_shift(team.mia, "Bar", 9, 12))
    approve_now(team.mia, till)
    offer_hours(team.bo, bar, 9, 12)
    disabling = Server.people.set_disabled(id_of(team.mia, "cy"), true)
    told = managers_mail(() => {
      if each(true, false) { reopen_now(team.mia, till) } else { team.mia.send(disabling) }
    })

    expect told == ["mia: {shift_is_ready}"]
  })
}

test "nobody is told if the shift was ready already, still has a gap, or has started" {
  with_team(team => {
    (anns, bos) = (post_shift(team.ann, "Till", 12, 17), post_shift(team.bo, "Bar", 9, 17))
    case = each("ready", "gap", "started")
    offer_hours(team.ann, bos, if case == "gap" { 10 } else { 9 }, 17)
    if case == "ready" { offer_hours(team.cy, bos, 12, 17) }
    if case == "started" { wait(25h) }
    expect mail_from(() => take_off(team.ann, anns)).is_empty()
  })
}

test "a manager isn't told of a relay that their own offer completes" {
  with_everyone((team, _) => {
    id = post_till(team)
    expect mail_from(() => offer_hours(team.mia, id, 9, 17)) == ["max: {shift_is_ready}"]
  })
}

test "freeing a helper over and over doesn't flood a manager" {
  with_team(team => {
    (id, since) = (post_shift(team.ann, "Till", 9, 17), checkpoint())
    offer_hours(team.bo, id, 9, 17)
    for _ in 0..30 {
      wait(1s)
      take_off(team.bo, post_shift(team.bo, "Bar", 9, 17))
    }

    expect since.outgoing_calls("MAIL mia@example.com").size == 20
  })
}

// ## Ready straight away

test "a shift that's ready as soon as it's reopened is emailed to the other managers" {
  with_everyone((team, _) => {
    id = ready_till(team)
    approve_now(team.mia, id)
    expect managers_mail(() => reopen_now(team.mia, id)) == ["max: {shift_is_ready}"]

    // It has had two of its 20 emails.
    since = checkpoint()
    for _ in 0..25 {
      approve_now(team.mia, id)
      reopen_now(team.mia, id)
      wait(1s)
    }

    expect since.outgoing_calls("MAIL max@example.com").size == 18
  })
}

test "a manager who disables a helper is told too, if what's reopened is ready" {
  with_everyone((team, others) => {
    (id, has_backup) = (ready_till(team), each(true, false))
    if has_backup { offer_hours(others.di, id, 14, 17) }
    approve_now(team.mia, id)
    (delay, news) = each((25h, part_is_ready), (0s, shift_is_ready))
    wait(delay)

    disabling = Server.people.set_disabled(id_of(team.mia, "cy"), true)
    expect managers_mail(() => team.mia.send(disabling))
      == (if has_backup { ["max: {news}", "mia: {news}"] } else { [] })
  })
}

// ## Clashes

fn clash_mail(step: fn()) -> List<Text> {
  all_mail_from(step).filter(line => line.contains("two places"))
}

test "a clash from a reopening is emailed to its person and the other managers" {
  with_everyone((team, _) => {
    till = cover_all(team, team.ann, team.cy, "Till", 9, 17)
    _ = cover_all(team, team.bo, team.ann, "Bar", 12, 20)
    disabling = Server.people.set_disabled(id_of(team.mia, "cy"), true)
    told = clash_mail(() => {
      if each(true, false) { reopen_now(team.mia, till) } else { team.mia.send(disabling) }
    })

    news = "Ann is due in two places Tuesday 12:00–17:00."
    expect told == ["ann: {news}", "max: {news}"]
    expect clash_mail(() => offer_hours(team.mia, till, 9, 10)).is_empty()
  })
}

test "a clash from posting is emailed to the managers, and a post that only touches isn't" {
  with_everyone((team, _) => {
    _ = cover_all(team, team.bo, team.ann, "Bar", 12, 20)
    expect mail_from(() => { _ = post_shift(team.ann, "Till", 9, 12) }).is_empty()

    news = "Ann is due in two places Tuesday 19:00–20:00."
    expect mail_from(() => { _ = post_shift(team.ann, "Till", 19, 23) })
      == ["max: {news}", "mia: {news}"]
  })
}

test "an email about a clash that has gone by the time it can be sent is dropped" {
  with_team(team => {
    _ = cover_all(team, team.bo, team.ann, "Bar", 12, 20)
    set_peer("smtp", :down)
    take_off(team.ann, post_shift(team.ann, "Till", 9, 13))
    _ = post_shift(team.ann, "Till", 19, 23)
    wait(1s)
    expect clash_mail(() => {
      set_peer("smtp", :ok)
      wait(15m)
    }) == ["mia: Ann is due in two places Tuesday 19:00–20:00."]
  })
}

test "clashes from posting have a limit of their own, and those from reopening have none" {
  with_team(team => {
    team.mia.send(Server.alerts.switch(true))
    till = cover_all(team, team.ann, team.cy, "Till", 9, 13)
    _ = cover_all(team, team.bo, team.ann, "Bar", 12, 20)
    from_posting = clash_mail(
      () => for _ in 0..30 {
        id = post_shift(team.ann, "Van", 19, 23)
        wait(1s)
        take_off(team.ann, id)
      }
    )

    from_reopening = clash_mail(
      () => for _ in 0..25 {
        reopen_now(team.mia, till)
        wait(1s)
        approve_now(team.mia, till)
      }
    )

    expect from_posting.size == 20 and from_reopening.size == 25
  })
}
