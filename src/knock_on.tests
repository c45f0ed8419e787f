import server/scenarios { set_peer, wait }
import ./alerts
import ./people
import ./scenes/inbox { all_mail_from, mail_from }
import ./scenes/steps { approve_now, offer_hours, post_shift, reopen_now, take_off }
import ./scenes/team { cover_all, with_everyone, with_team }
import ./scenes/users { id_of }

with scenarios

fn clash_mail(step: fn()) -> List<Text> {
  all_mail_from(step).filter(line => line.contains("two places"))
}

test "a clash from a reopening is emailed to its person and the other managers" {
  with_everyone((team, _) => {
    till = cover_all(team, team.ann, team.cy, "Till", 9, 17)
    _ = cover_all(team, team.bo, team.ann, "Bar", 12, 20)
    disabling = Server.people.set_disabled(id_of(team.mia, "cy"), true)
    told = clash_mail(() => {
      if each(true, false) { reopen_now(team.mia, till) } else { team.mia.send(disabling) }
    })

    news = "Ann is due in two places Tuesday 12:00–17:00."
    expect told == ["ann: {news}", "max: {news}"]
    expect clash_mail(() => offer_hours(team.mia, till, 9, 10)).is_empty()
  })
}

test "a clash from posting is emailed to the managers, and a post that only touches isn't" {
  with_everyone((team, _) => {
    _ = cover_all(team, team.bo, team.ann, "Bar", 12, 20)
    expect mail_from(() => { _ = post_shift(team.ann, "Till", 9, 12) }).is_empty()

    news = "Ann is due in two places Tuesday 19:00–20:00."
    expect mail_from(() => { _ = post_shift(team.ann, "Till", 19, 23) })
      == ["max: {news}", "mia: {news}"]
  })
}

test "an email about a clash that has gone by the time it can be sent is dropped" {
  with_team(team => {
    _ = cover_all(team, team.bo, team.ann, "Bar", 12, 20)
    set_peer("smtp", :down)
    take_off(team.ann, post_shift(team.ann, "Till", 9, 13))
    _ = post_shift(team.ann, "Till", 19, 23)
    wait(1s)
    expect clash_mail(() => {
      set_peer("smtp", :ok)
      wait(15m)
    }) == ["mia: Ann is due in two places Tuesday 19:00–20:00."]
  })
}

test "clashes from posting have a limit of their own, and those from reopening have none" {
  with_team(team => {
    team.mia.send(Server.alerts.switch(true))
    till = cover_all(team, team.ann, team.cy, "Till", 9, 13)
    _ = cover_all(team, team.bo, team.ann, "Bar", 12, 20)
    from_posting = clash_mail(
      () => for _ in 0..30 {
        id = post_shift(team.ann, "Van", 19, 23)
        wait(1s)
        take_off(team.ann, id)
      }
    )

    from_reopening = clash_mail(
      () => for _ in 0..25 {
        reopen_now(team.mia, till)
        wait(1s)
        approve_now(team.mia, till)
      }
    )

    expect from_posting.size == 20 and from_reopening.size == 25
  })
}
