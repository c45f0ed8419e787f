// A leaver is someone who has been disabled or made a newcomer. This takes them off the board.
part leavers_proofs

import server/backend { Tx }
import ../share/spans { Minute, minute_of }
import ./cuts
import ./notices
import ./readiness
import ./roles
import ./splits
import ./state { Shift, State }

pub fn ids(tx: Tx) -> List<Text> {
  gone = tx.members.list().items.filter(it => it.disabled or not roles.is_on_team(it.role))
  gone.map(member => member.id)
}

// Takes someone who has left the team out of every shift that hasn't started, and every leg that
// hasn't begun, so that nobody counts on them.
pub fn drop_helper(edit db: State, edit tx: Tx, helper_id: Str) {
  claim has_no_plans_for(db, helper_id, minute_of(tx.now))

  // Nobody else loses an offer, and a shift is only reopened if it needed them.
  claim every id: Text {
    if (old db).shifts.row(id) is some(was) and not was.has_started(minute_of(tx.now)) {
      is_needed = any leg in was.approved_legs() { leg.helper_id == helper_id }
      db.shifts.row(id) is some(left)
        and (left.status == was.status or (is_needed and left.status is :open))
        and every offer in was.offers { offer.helper_id == helper_id or left.offers.has(offer) }
    }
  }

  // One that has started is only cut where a leg of theirs begins, and only leavers lose offers.
  claim every id: Text {
    if (old db).shifts.row(id) is some(was) and was.has_started(minute_of(tx.now)) {
      db.shifts.row(id) == was
        or (db.shifts.row(id)?.rest_id is some(rest_id)
          and db.shifts.row(rest_id) is some(rest)
          and has_leg_from(was, helper_id, rest.span.start)
          and cuts.keeps_offers(was, rest, ids(old tx) + [helper_id]))
    }
  }

  claim only_drops(old db, db, helper_id, minute_of(tx.now))

  (now, leaver_ids) = (minute_of(tx.now), ids(tx) + [helper_id])
  upcoming = db.shifts_ending_after(now)
  var reopened_ids = List<Text>()
  for done, (id, _) in upcoming {
    invariant every i in 0..done { not counts_on(db, helper_id, upcoming[i].0, now) }
    invariant is_partly_dropped(old db, db, helper_id, leaver_ids, now)

    spec so_far = db
    shift = db.shifts.get(id) else never
    if shift.has_started(now) {
      at = next_leg_start(shift, helper_id, now) else continue
      rest_id = cuts.cut(edit db, edit tx, id, at, leaver_ids)
      proof cutting_settles(old db, so_far, db, id, rest_id, at, helper_id, leaver_ids, now)
      reopened_ids.push(rest_id)
    } else if shift.offers.any(offer => offer.helper_id == helper_id) {
      rest = shift.without_helper(helper_id)
      if rest.status != shift.status {
        notices.tell_of_decision(edit tx, id, rest)
        reopened_ids.push(id)
      }

      db.shifts.put(id, rest)
      proof removing_settles(old db, so_far, db, id, helper_id, leaver_ids, now)
    }
  }

  proof is_sound_so_far(old db, db, helper_id, leaver_ids, now)
  readiness.after_leaving(db, edit tx, reopened_ids)
}

fn next_leg_start(shift: Shift, helper_id: Str, now: Minute) -> Minute? {
  claim every leg in shift.approved_legs() {
    if leg.helper_id == helper_id and now < leg.span.start {
      result is some(at) and at <= leg.span.start
    }
  }

  claim if result is some(at) { now < at and has_leg_from(shift, helper_id, at) }

  own = shift.approved_legs().filter(leg => leg.helper_id == helper_id and now < leg.span.start)
  own.map(leg => leg.span.start).min()
}
