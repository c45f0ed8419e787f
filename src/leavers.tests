import calls { Seen }
import tasks
import test_tabs
import server/scenarios { wait }
import ./approvals
import ./board
import ./offers
import ./people
import ./scenes/inbox { mail_from, part_is_ready }
import ./scenes/steps {
  approve_now, hour, hours, offer_hours, offers_on, parts_seen_by, post_shift, relay_of,
  reopen_leg_now, reopen_now, seen_by, stage_now, stages_of, timesheet_of,
}
import ./scenes/team { with_everyone, with_team }
import ./scenes/till { ready_till, till_in_three_legs, till_under_way }
import ./scenes/users { id_of, invited, signed_in }

with scenarios

test "someone who leaves is taken out of the relays to come, but not one that has begun" {
  with_team(team => {
    begun = ready_till(team)
    (covered, open) = (post_shift(team.ann, "Bar", 30, 34), post_shift(team.ann, "Van", 40, 44))
    unaffected = post_shift(team.ann, "Stock", 50, 54)
    offer_hours(team.bo, covered, 30, 34)
    offer_hours(team.bo, open, 40, 44)
    for helper in [team.cy, team.bo] { offer_hours(helper, unaffected, 50, 54) }
    for id in [begun, covered, unaffected] { approve_now(team.mia, id) }
    wait(25h)

    bo_id = id_of(team.mia, "bo")
    signed_in("admin")
      .send(each(Server.people.set_disabled(bo_id, true), Server.people.set_role(bo_id, :newcomer)))
    expect [begun, covered, open, unaffected].map(id => stage_now(team.ann, id))
      == [:covered, :needs_cover, :needs_cover, :covered]
  })
}

test "a helper who is disabled during an offer and an approval is left in neither" {
  with_team(team => {
    (seen, bar) = (seen_by(team.mia, ready_till(team)), post_shift(team.ann, "Bar", 18, 22))
    (admin, bo_id) = (signed_in("admin"), id_of(team.mia, "bo"))
    simulate(only: [], () => {
      replies = tasks.map_index(3, i => match i {
        0 => admin.post_call(Server.people.set_disabled(bo_id, true))
        1 => team.bo.post_call(Server.offers.add(bar, hours(18, 22)))
        else => team.mia.post_call(Server.approvals.approve(Seen.of(seen)))
      })

      expect replies[0].status() == 200 and replies[1].status() is 200 | 401
      expect replies[2].status() == 200 or replies[2].contains("Bo has withdrawn their offer")
    })

    expect relay_of(team.ann, seen.id) == [("Cy", hours(12, 17))]
    expect relay_of(team.ann, bar).is_empty()
  })
}

// ## While a shift is under way

test "a helper who leaves before their leg has begun is cut out from its start" {
  with_everyone((team, others) => {
    id = till_under_way(team, others)
    (admin, cy_id) = (signed_in("admin"), id_of(team.mia, "cy"))
    told = mail_from(() => match each(0..2) {
      0 => team.mia.send(Server.people.set_disabled(cy_id, true))
      else => admin.send(Server.people.set_role(cy_id, :newcomer))
    })

    expect told.map(line => Text(line.cut(':').0)) == ["ann", "bo", "di", "max", "mia"]
    [early, rest] = team.mia.send(Server.board.upcoming()) else never
    expect early.span == hours(9, 14) and early.stage is :covered
    expect relay_of(team.ann, id) == [("Bo", hours(9, 14))]
    expect rest.span == hours(14, 17) and rest.stage is :ready and rest.reason == "Dentist"
    expect offers_on(rest) == [("Di", hours(14, 17))]
  })
}

test "a leg has begun in its first minute, and a backup who leaves cuts nothing" {
  with_everyone((team, others) => {
    id = till_under_way(team, others)
    team.mia.send(Server.people.set_disabled(id_of(team.mia, "di"), true))
    is_begun = each(false, true)
    wait(if is_begun { 4h } else { 4h - 1m })
    team.mia.send(Server.people.set_disabled(id_of(team.mia, "cy"), true))

    shifts = team.mia.send(Server.board.upcoming())
    if is_begun {
      expect shifts.map(shift => shift.span) == [hours(9, 17)]
    } else {
      expect shifts.map(shift => shift.span) == [hours(9, 14), hours(14, 17)]
      expect offers_on(shifts[1]).is_empty()
    }
  })
}

test "a leaver's later legs are all reopened, in each shift that's under way" {
  with_everyone((team, others) => {
    (till, bar) = (post_shift(team.ann, "Till", 9, 17), post_shift(team.mia, "Bar", 9, 20))
    for (from, until) in [(9, 11), (12, 13), (14, 17)] { offer_hours(team.bo, till, from, until) }
    for (from, until) in [(11, 12), (13, 14)] { offer_hours(team.cy, till, from, until) }
    offer_hours(others.di, bar, 9, 18)
    offer_hours(team.bo, bar, 18, 20)
    for id in [till, bar] { approve_now(team.mia, id) }
    wait(25h)

    team.mia.send(Server.people.set_disabled(id_of(team.mia, "bo"), true))
    expect timesheet_of(team.mia)
      == [("Bo", hours(9, 11)), ("Cy", hours(11, 12)), ("Di", hours(9, 18))]
    rests = team.mia.send(Server.board.upcoming())[2..]
    expect rests.map(rest => rest.span) == [hours(12, 17), hours(18, 20)]
    expect rests.flat_map(rest => offers_on(rest)) == [("Cy", hours(13, 14))]
  })
}

test "disabling a helper still cuts the shift at their leg, and every manager is told it's ready" {
  with_everyone((team, others) => {
    id = till_in_three_legs(team, others)
    wait(25h)
    told = mail_from(() => team.mia.send(Server.people.set_disabled(id_of(team.mia, "cy"), true)))
    expect told.filter(line => line.starts_with("m"))
      == ["max: {part_is_ready}", "mia: {part_is_ready}"]
    expect stages_of(team.ann, id) == [(hours(9, 12), :covered), (hours(12, 17), :ready)]
  })
}

test "a backup who has left a shift that's under way is in neither of its new parts" {
  with_everyone((team, others) => {
    (id, (fay, fay_id)) = (till_in_three_legs(team, others), invited("Fay"))
    reopen_now(team.mia, id)
    offer_hours(fay, id, 13, 14)
    offer_hours(fay, id, 16, 17)
    approve_now(team.mia, id)
    wait(25h)
    signed_in("admin").send(
      each(Server.people.set_disabled(fay_id, true), Server.people.set_role(fay_id, :newcomer))
    )

    _ = reopen_leg_now(team.mia, id, hour(12))
    expect parts_seen_by(team.ann, id).map(part => part.lanes.map(lane => lane.helper.name))
      == [["Bo"], ["Ed", "Di"], ["Di"]]
  })
}

test "a manager is warned that disabling someone leaves them on a leg that has begun"
    with test_tabs {
  with_team(team => {
    id = ready_till(team)
    approve_now(team.mia, id)
    wait(25h)

    tab = team.mia.open_tab("/people")
    tab.click("Change bo@example.com")
    tab.click("Disable")
    expect tab.screen()
      .contains("They stay on a leg that's under way, so reopen the rest of that shift yourself.")
    tab.click("Disable account")
    expect relay_of(team.ann, id) == [("Bo", hours(9, 14)), ("Cy", hours(14, 17))]
  })
}
