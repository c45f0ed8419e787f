import server/scenarios { checkpoint, wait }
import ./approvals { approve_now, reopen_now, stage_now }
import ./notices { all_mail_from, mail_from }
import ./people { id_of, invited }
import ./shifts
import ./team { offer_hours, post_shift, with_team }

with scenarios

const is_ready = "The offers now cover this whole shift."

fn managers_mail(step: fn()) -> List<Text> {
  all_mail_from(step).filter(line => line.starts_with("max") or line.starts_with("mia"))
}

test "every manager is told when a shift is ready because its helper's own is covered or gone" {
  with_team(team => {
    _ = invited("Max", :manager)
    (anns, bos) = (post_shift(team.ann, "Till", 9, 17), post_shift(team.bo, "Bar", 9, 17))
    offer_hours(team.ann, bos, 9, 17)
    offer_hours(team.cy, anns, 9, 17)
    expect stage_now(team.mia, bos) is :needs_cover

    wait(30s)
    since = checkpoint()
    told = managers_mail(() => match each(0..3) {
      0 => approve_now(team.mia, anns)
      1 => team.ann.send(Server.shifts.cancel(anns))
      else => team.mia.send(Server.shifts.cancel(anns))
    })

    expect told == ["max: {is_ready}", "mia: {is_ready}"]
    expect since.outgoing_calls("MAIL mia@example.com")[0].contains("Bo's shift: Bar")
  })
}

test "a manager is told when a reopening frees the helper that another shift needed" {
  with_team(team => {
    (till, bar) = (team.ready_shift(), post_shift(team.mia, "Bar", 9, 12))
    approve_now(team.mia, till)
    offer_hours(team.bo, bar, 9, 12)
    disabling = Server.people.set_disabled(id_of(team.mia, "cy"), true)
    told = managers_mail(() => {
      if each(true, false) { reopen_now(team.mia, till) } else { team.mia.send(disabling) }
    })

    expect told == ["mia: {is_ready}"]
  })
}

test "nobody is told if the shift was ready already, still has a gap, or has started" {
  with_team(team => {
    (anns, bos) = (post_shift(team.ann, "Till", 12, 17), post_shift(team.bo, "Bar", 9, 17))
    case = each("ready", "gap", "started")
    offer_hours(team.ann, bos, if case == "gap" { 10 } else { 9 }, 17)
    if case == "ready" { offer_hours(team.cy, bos, 12, 17) }
    if case == "started" { wait(25h) }
    expect mail_from(() => team.ann.send(Server.shifts.cancel(anns))).is_empty()
  })
}

test "a manager isn't told of a relay that their own offer completes" {
  with_team(team => {
    (_, id) = (invited("Max", :manager), post_shift(team.ann, "Till", 9, 17))
    expect mail_from(() => offer_hours(team.mia, id, 9, 17)) == ["max: {is_ready}"]
  })
}

test "freeing a helper over and over doesn't flood a manager" {
  with_team(team => {
    (id, since) = (post_shift(team.ann, "Till", 9, 17), checkpoint())
    offer_hours(team.bo, id, 9, 17)
    for _ in 0..30 {
      wait(1s)
      team.bo.send(Server.shifts.cancel(post_shift(team.bo, "Bar", 9, 17)))
    }

    expect since.outgoing_calls("MAIL mia@example.com").size == 20
  })
}
