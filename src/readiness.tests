import server/scenarios { checkpoint, wait }
import ./people
import ./scenes/inbox { all_mail_from, mail_from, part_is_ready, shift_is_ready }
import ./scenes/steps { approve_now, offer_hours, post_shift, reopen_now, stage_now, take_off }
import ./scenes/team { with_everyone, with_team }
import ./scenes/till { post_till, ready_till }
import ./scenes/users { id_of }

with scenarios

fn managers_mail(step: fn()) -> List<Text> {
  all_mail_from(step).filter(line => line.starts_with("max") or line.starts_with("mia"))
}

test "managers are told of the offer that completes a relay, and of no other" {
  with_team(team => {
    id = post_shift(team.ann, "Till", 9, 17)
    expect mail_from(() => offer_hours(team.bo, id, 9, 14)).is_empty()
    expect mail_from(() => offer_hours(team.cy, id, 12, 17)) == ["mia: {shift_is_ready}"]
    expect mail_from(() => offer_hours(team.bo, id, 14, 15)).is_empty()
  })
}

test "every manager is told when a shift is ready because its helper's own is covered or gone" {
  with_everyone((team, _) => {
    (anns, bos) = (post_shift(team.ann, "Till", 9, 17), post_shift(team.bo, "Bar", 9, 17))
    offer_hours(team.ann, bos, 9, 17)
    offer_hours(team.cy, anns, 9, 17)
    expect stage_now(team.mia, bos) is :needs_cover

    wait(30s)
    since = checkpoint()
    told = managers_mail(() => match each(0..3) {
      0 => approve_now(team.mia, anns)
      1 => take_off(team.ann, anns)
      else => take_off(team.mia, anns)
    })

    expect told == ["max: {shift_is_ready}", "mia: {shift_is_ready}"]
    expect since.outgoing_calls("MAIL mia@example.com")[0].contains("Bo's shift: Bar")
  })
}

test "a manager is told when a reopening frees the helper that another shift needed" {
  with_team(team => {
    (till, bar) = (ready_till(team), post_shift(team.mia, "Bar", 9, 12))
    approve_now(team.mia, till)
    offer_hours(team.bo, bar, 9, 12)
    disabling = Server.people.set_disabled(id_of(team.mia, "cy"), true)
    told = managers_mail(() => {
      if each(true, false) { reopen_now(team.mia, till) } else { team.mia.send(disabling) }
    })

    expect told == ["mia: {shift_is_ready}"]
  })
}

test "nobody is told if the shift was ready already, still has a gap, or has started" {
  with_team(team => {
    (anns, bos) = (post_shift(team.ann, "Till", 12, 17), post_shift(team.bo, "Bar", 9, 17))
    case = each("ready", "gap", "started")
    offer_hours(team.ann, bos, if case == "gap" { 10 } else { 9 }, 17)
    if case == "ready" { offer_hours(team.cy, bos, 12, 17) }
    if case == "started" { wait(25h) }
    expect mail_from(() => take_off(team.ann, anns)).is_empty()
  })
}

test "a manager isn't told of a relay that their own offer completes" {
  with_everyone((team, _) => {
    id = post_till(team)
    expect mail_from(() => offer_hours(team.mia, id, 9, 17)) == ["max: {shift_is_ready}"]
  })
}

test "freeing a helper over and over doesn't flood a manager" {
  with_team(team => {
    (id, since) = (post_shift(team.ann, "Till", 9, 17), checkpoint())
    offer_hours(team.bo, id, 9, 17)
    for _ in 0..30 {
      wait(1s)
      take_off(team.bo, post_shift(team.bo, "Bar", 9, 17))
    }

    expect since.outgoing_calls("MAIL mia@example.com").size == 20
  })
}

// ## Ready straight away

test "a shift that's ready as soon as it's reopened is emailed to the other managers" {
  with_everyone((team, _) => {
    id = ready_till(team)
    approve_now(team.mia, id)
    expect managers_mail(() => reopen_now(team.mia, id)) == ["max: {shift_is_ready}"]

    // It has had two of its 20 emails.
    since = checkpoint()
    for _ in 0..25 {
      approve_now(team.mia, id)
      reopen_now(team.mia, id)
      wait(1s)
    }

    expect since.outgoing_calls("MAIL max@example.com").size == 18
  })
}

test "a manager who disables a helper is told too, if what's reopened is ready" {
  with_everyone((team, others) => {
    (id, has_backup) = (ready_till(team), each(true, false))
    if has_backup { offer_hours(others.di, id, 14, 17) }
    approve_now(team.mia, id)
    (delay, news) = each((25h, part_is_ready), (0s, shift_is_ready))
    wait(delay)

    disabling = Server.people.set_disabled(id_of(team.mia, "cy"), true)
    expect managers_mail(() => team.mia.send(disabling))
      == (if has_backup { ["max: {news}", "mia: {news}"] } else { [] })
  })
}
