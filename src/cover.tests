// Plays drawn steps on two shifts that overlap, and compares the board with a plain model.
import server/scenarios
import ./approvals { approve_now, reopen_now, stage_now }
import ./board
import ./offers
import ./shown { ShownShift }
import ./team { Team, hours, offer_hours, post_shift, with_team }

type Hour = Int where 0 <= it <= 3
type Move = offer(Hour, Hour) | offer_all | withdraw | approve | reopen
data Step { is_on_bar: Bool, is_by_bo: Bool, move: Move }

fn take_step(team: Team, id: Text, starts: Int, step: Step) {
  helper = if step.is_by_bo { team.bo } else { team.cy }
  match step.move {
    :offer(a, b) => offer_hours(helper, id, starts + min(a, b), starts + max(a, b) + 1)
    :offer_all => offer_hours(helper, id, starts, starts + 4)
    :withdraw => {
      lane = helper.send(Server.board.one(id)).lanes.first_where(it => it.helper.is_me) else return
      helper.send(Server.offers.withdraw(id, lane.offers[0]))
    }
    :approve => {
      was_ready = stage_now(team.mia, id) is :ready
      expect was_ready != (approve_now(team.mia, id) fails _)
    }
    :reopen => reopen_now(team.mia, id)
  }
}

fn at_work(shift: ShownShift, minute: Int) -> List<Text> {
  shift.legs.filter(leg => leg.span.start <= minute < leg.span.end).map(leg => leg.helper.name)
}

// Each hour goes to one person who has offered it and is free, if there is such a person.
fn check_each_hour(shift: ShownShift, other: ShownShift) {
  for minute in shift.span.start..shift.span.end by 60 {
    busy = if other.stage is :covered { at_work(other, minute) } else { [] }
    willing = shift.lanes.filter(lane => lane.offers.any(it => it.start <= minute < it.end))
    free = willing.map(lane => lane.helper.name).filter(name => not busy.has(name))
    working = at_work(shift, minute)
    expect working.size == min(1, free.size) and working.all(name => free.has(name))
    expect working.size == 1 or shift.stage is :needs_cover
  }
}

test "whatever people do, each relay uses who is free, and can be approved just when it's ready" (
  steps: [Step; 16],
) with scenarios {
  set_time_limit(5m)
  with_team(team => {
    (till, bar) = (post_shift(team.ann, "Till", 9, 13), post_shift(team.mia, "Bar", 11, 15))
    for step in steps {
      (id, starts) = if step.is_on_bar { (bar, 11) } else { (till, 9) }
      take_step(team, id, starts, step) catch e { expect e.kind is :invalid | :forbidden }

      shifts = team.ann.send(Server.board.upcoming())
      check_each_hour(shifts[0], shifts[1])
      check_each_hour(shifts[1], shifts[0])
    }
  })
}
