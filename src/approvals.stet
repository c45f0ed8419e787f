// A manager's decisions about a relay.
import calls { Seen }
import server/backend { Tx, User }
import ../share/relay { Piece }
import ../share/spans { Minute, minute_of }
import ./access
import ./account
import ./cover
import ./cuts
import ./handovers
import ./leavers
import ./notices
import ./roles { Role }
import ./shifts { SeenHours }
import ./shown { SeenRelay }
import ./splits
import ./state { Approval, Shift, State }

// Whether the user is a manager, and their page showed the shift's hours and relay as they are now.
spec fn is_up_to_date_manager(db: State, user: User, seen: Seen<SeenRelay>) -> Bool {
  id = seen.value.id
  shift = db.shifts.row(id) else return false
  latest = if shift.status is :covered(approval) {
    SeenRelay { id, span: shift.span, legs: approval.legs, approved_at: approval.at }
  } else {
    SeenRelay { id, span: shift.span, legs: cover.current_legs(db, shift), approved_at: none }
  }

  user.role >= Role.manager.rank() and identical(seen, Seen.of(latest))
}

export mutation approve(user: User, edit db: State, edit tx: Tx, seen: Seen<SeenRelay>) {
  // What's saved is the relay that the manager saw, which is still the proposal. Each of its
  // helpers is still offering those minutes, and has nowhere else to be.
  claim if succeeds {
    (old db).shifts.row(seen.value.id) is some(was)
      and was.status is :open
      and seen.value.legs == cover.current_legs(old db, was)
      and cover.is_possible(old db, was, seen.value.legs)
      and db.shifts.row(seen.value.id)?.approved_legs() == seen.value.legs
      and db.offers_for(seen.value.id) == was.offers
  }

  // A manager who has seen the latest proposal can approve it in time, if it's complete.
  claim if (old db).shifts.row(seen.value.id) is some(was) {
    is_ready = was.status is :open
      and minute_of(tx.now) < was.span.start
      and relay.are_apart(was.offers)
      and relay.runs_through(was.span, cover.current_legs(old db, was))
    if is_ready and is_up_to_date_manager(old db, user, seen) { succeeds }
  }

  claim db.shifts.differs_only_at((old db).shifts, seen.value.id)

  SeenRelay { id, legs, .. } = seen.value
  shift = access.shift_to(:approve, db, user, id, minute_of(tx.now))

  // This comes before the comparison, so that the manager is told just what has gone wrong.
  check_relay(db, shift, legs)
  seen.check_unchanged(
    SeenRelay(id, shift, cover.current_legs(db, shift)),
    "The proposed relay has changed. Look it over, and approve it again.",
  )

  approval = Approval { legs, manager_id: user.id, at: tx.now }
  db.shifts.put(id, Shift { ..shift, status: :covered(approval) })
  notices.tell_of_decision(edit tx, id, shift)
}

fn check_relay(db: State, shift: Shift, legs: [Piece]) {
  claim if relay.are_apart(shift.offers) { succeeds == cover.is_possible(db, shift, legs) }

  if not relay.runs_through(shift.span, legs) {
    fail calls.invalid("That relay doesn't cover every minute of the shift exactly once.")
  }

  prove every leg in legs {
    if relay.are_apart(shift.offers) and cover.is_possible(db, shift, legs) {
      relay.is_offered(leg, shift.offers)
    }
  } by {
    if relay.are_apart(shift.offers) and cover.is_possible(db, shift, legs) {
      relay.lies_in_one_offer(leg, shift.offers)
    }
  }

  check_still_offered(db, shift, legs)
  check_still_free(db, legs)
}

fn check_still_offered(db: State, shift: Shift, legs: [Piece]) {
  leg = legs.first_where(it => not relay.is_offered(it, shift.offers)) else return
  name = account.name_of(db, leg.helper_id)
  fail calls.invalid("{name} has withdrawn their offer, so the relay wasn't approved.")
}

fn check_still_free(db: State, legs: [Piece]) {
  claim succeeds == every leg in legs { is_free(db, leg) }

  for done, leg in legs {
    invariant every i in 0..done { is_free(db, legs[i]) }

    (_, other) =
      db.shifts_during(leg.span).first_where(((_, it)) => it.has_duty_against(leg)) else continue
    name = account.name_of(db, leg.helper_id)
    fail calls.invalid(
      "{name} is already on {other.job} at that time, so the relay wasn't approved."
    )
  }
}

// Whether the leg is clear of its helper's approved legs, and of their own open shifts.
spec fn is_free(db: State, leg: Piece) -> Bool {
  every id: Text {
    if db.shifts.row(id) is some(other) {
      is_still_theirs = other.status is :open and other.owner_id == leg.helper_id
      not (is_still_theirs and other.span.overlaps(leg.span))
        and not other.approved_legs().any(it => it.clashes_with(leg))
    }
  }
}

// Approves the legs of a proposal that has gaps. Each gap stays open, as a shift of its own.
export mutation approve_covered(user: User, edit db: State, edit tx: Tx, seen: Seen<SeenRelay>) {
  // The parts are the runs of legs and the gaps that the manager saw, which are still the proposal.
  claim if succeeds {
    approval = Approval { legs: seen.value.legs, manager_id: user.id, at: tx.now }
    (old db).shifts.row(seen.value.id) is some(was)
      and was.status is :open
      and seen.value.span == was.span
      and seen.value.legs == cover.current_legs(old db, was)
      and splits.has_approved(old db, db, seen.value.id, approval)
      and splits.only_splits(old db, db, seen.value.id)
  }

  // A manager who has seen the latest proposal can do this in time, if it has a leg and a gap.
  claim if (old db).shifts.row(seen.value.id) is some(was) {
    legs = cover.current_legs(old db, was)
    is_partly_covered = was.status is :open
      and minute_of(tx.now) < was.span.start
      and not legs.is_empty()
      and not relay.gaps(was.span, legs).is_empty()
    if is_partly_covered and is_up_to_date_manager(old db, user, seen) { succeeds }
  }

  id = seen.value.id
  shift = access.shift_to(:approve, db, user, id, minute_of(tx.now))
  legs = cover.current_legs(db, shift)
  seen.check_unchanged(
    SeenRelay(id, shift, legs),
    "This shift's hours or its proposed relay have changed. Look it over, and approve it again.",
  )

  if legs.is_empty() {
    fail calls.invalid("Nobody can cover any of this {shift.noun()} yet.")
  }

  if relay.gaps(shift.span, legs).is_empty() {
    fail calls.invalid("There's no gap in this relay, so approve all of it.")
  }

  approval = Approval { legs, manager_id: user.id, at: tx.now }
  parts = splits.parts_under(approval, shift)
  ids = splits.save(edit db, edit tx, id, parts)
  proof splits.approving_is_sound(old db, db, id, shift, approval, parts, ids, minute_of(tx.now))
  notices.tell_of_decision(edit tx, id, shift)
}

// Moves the handover that's at `from`. The shift then counts as approved by this manager.
export mutation move_handover(
  user: User,
  edit db: State,
  edit tx: Tx,
  seen: Seen<SeenRelay>,
  from: Minute,
  to: Minute,
) {
  // Just that handover moves, in the relay that the manager saw. It's still a relay, of the same
  // people in the same order, and all else that changes is who approved it and when.
  claim if succeeds {
    (old db).shifts.row(seen.value.id) is some(was)
      and db.shifts.row(seen.value.id) is some(now)
      and now.status is :covered(approval)
      and seen.value.span == was.span
      and seen.value.legs == was.approved_legs()
      and from != to
      and (any leg in approval.legs { leg.span.start == to })
      and handovers.has_moved(seen.value.legs, approval.legs, from, to)
      and relay.is_valid(was.span, was.offers, approval.legs)
      and approval.manager_id == user.id
      and approval.at == tx.now
      and now == Shift { ..was, status: now.status }
  }

  // Nobody gains or loses any other minute, or is given one in which they had somewhere to be.
  claim if succeeds and db.shifts.row(seen.value.id) is some(now) {
    handovers.keeps_other_minutes(seen.value.legs, now.approved_legs(), from, to)
      and handovers.adds_only_free_minutes(old db, seen.value.legs, now.approved_legs())
  }

  // A manager who has seen the latest relay can make any move that's possible, and no other.
  claim if (old db).shifts.row(seen.value.id) is some(was) and was.status is :covered(approval) {
    legs = approval.legs
    is_in_time = minute_of(tx.now) < was.span.start
    is_sound = state.has_valid_relay(was) and relay.are_apart(was.offers)
    if is_in_time and is_sound and is_up_to_date_manager(old db, user, seen) {
      succeeds == any i in 1..legs.size {
        legs[i].span.start == from and handovers.is_possible(old db, was, i, to)
      }
    }
  }

  claim db.shifts.differs_only_at((old db).shifts, seen.value.id)

  id = seen.value.id
  shift = access.shift_to(:move_handover, db, user, id, minute_of(tx.now))
  given = shift.approved_legs()
  seen.check_unchanged(
    SeenRelay(id, shift, given),
    "This shift's hours or its relay have changed. Look it over, and move the handover again.",
  )

  position =
    handovers.position_of(from, given) else fail calls.invalid("There's no handover at that time.")
  legs = handovers.move(db, shift, position, to)
  approval = Approval { legs, manager_id: user.id, at: tx.now }
  db.shifts.put(id, Shift { ..shift, status: :covered(approval) })
  proof handovers.adding_free_minutes_is_sound(old db, db, id)
  helper_ids = [legs[position - 1].helper_id, legs[position].helper_id]
  notices.tell(edit tx, helper_ids, :moved, id, hours: shift.span)
}

// Undoes an approval. The shift is its owner's again, and its offers still stand.
export mutation reopen(user: User, edit db: State, edit tx: Tx, seen: Seen<SeenRelay>) {
  claim if succeeds and (old db).shifts.row(seen.value.id) is some(was) {
    db.shifts.row(seen.value.id) is some(now) and now.status is :open and now.offers == was.offers
  }

  claim db.shifts.differs_only_at((old db).shifts, seen.value.id)

  id = seen.value.id
  shift = access.shift_to(:reopen, db, user, id, minute_of(tx.now))
  seen.check_unchanged(SeenRelay(id, shift, shift.approved_legs()))
  db.shifts.put(id, Shift { ..shift, status: :open })
  notices.tell_of_decision(edit tx, id, shift)
}

// Undoes an approval from a minute on, in a shift that's under way. Returns the id of the rest.
export mutation reopen_rest(
  user: User,
  edit db: State,
  edit tx: Tx,
  seen: Seen<SeenRelay>,
  from: Minute,
) -> Text {
  // The cut is where the manager asked, in the relay that they saw. Only leavers lose their offers.
  claim if succeeds {
    (old db).shifts.row(seen.value.id) is some(was)
      and seen.value.legs == was.approved_legs()
      and db.shifts.row(seen.value.id)?.rest_id == result
      and db.shifts.row(result) is some(rest)
      and rest.span.start == from
      and cuts.keeps_offers(was, rest, leavers.ids(old tx))
  }

  // A manager who has seen the latest relay can choose any minute of it that hasn't begun.
  claim if (old db).shifts.row(seen.value.id) is some(was) and was.status is :covered(_) {
    is_in_time = was.span.start <= minute_of(tx.now) < from < was.span.end
    if is_in_time and is_up_to_date_manager(old db, user, seen) { succeeds }
  }

  claim every id: Text {
    if succeeds and id != seen.value.id and id != result {
      db.shifts.row(id) == (old db).shifts.row(id)
    }
  }

  (id, now) = (seen.value.id, minute_of(tx.now))
  shift = access.shift_to(:reopen_rest, db, user, id, now)
  seen.check_unchanged(SeenRelay(id, shift, shift.approved_legs()))
  if not (now < from < shift.span.end) {
    fail calls.invalid("Choose a time that's later than now, and before the {shift.noun()} ends.")
  }

  leaver_ids = leavers.ids(tx)
  cuts.cut(edit db, edit tx, id, from, leaver_ids)
}

// Undoes the approval of the leg that begins at `from`. Returns the id of the part that it becomes.
export mutation reopen_leg(
  user: User,
  edit db: State,
  edit tx: Tx,
  seen: Seen<SeenRelay>,
  from: Minute,
) -> Text {
  // What's open is the leg that the manager chose, in the relay that they saw.
  claim if succeeds {
    (old db).shifts.row(seen.value.id) is some(was)
      and seen.value.span == was.span
      and seen.value.legs == was.approved_legs()
      and splits.only_splits(old db, db, seen.value.id)
      and any leg in seen.value.legs {
        leg.span.start == from
          and splits.has_reopened(old db, db, seen.value.id, result, leg, leavers.ids(old tx))
      }
  }

  // Nobody gains or loses any other minute of work.
  claim every person_id: Text, minute: Minute {
    if succeeds and not db.has_minute(result, minute) {
      db.is_busy(person_id, minute) == (old db).is_busy(person_id, minute)
    }
  }

  // A manager who has seen the latest relay can choose any leg that hasn't begun.
  claim if (old db).shifts.row(seen.value.id) is some(was) and was.status is :covered(approval) {
    is_in_time = minute_of(tx.now) < from and any leg in approval.legs { leg.span.start == from }
    if is_in_time and is_up_to_date_manager(old db, user, seen) { succeeds }
  }

  (id, now) = (seen.value.id, minute_of(tx.now))
  shift = access.shift_to(:reopen_leg, db, user, id, now)
  seen.check_unchanged(SeenRelay(id, shift, shift.approved_legs()))
  approval = shift.approval() else never
  leg = approval.legs.first_where(it => it.span.start == from)
    else fail calls.invalid("No leg begins at that time.")
  if from <= now {
    fail calls.invalid("That leg has begun, so reopen the rest of the {shift.noun()} instead.")
  }

  leaver_ids = leavers.ids(tx)
  parts = splits.parts_around(leg, approval, shift, leaver_ids)
  ids = splits.save(edit db, edit tx, id, parts)
  open_id = ids[if from == shift.span.start { 0 } else { 1 }]
  proof splits.reopening_is_sound(old db, db, id, shift, approval, leg, leaver_ids, parts, ids, now)
  proof splits.keeps_other_minutes(old db, db, id, open_id, leg, leaver_ids)
  helper_ids = relay.within(leg.span, shift.offers).map(offer => offer.helper_id)
  notices.tell(edit tx, helper_ids + [shift.owner_id], :leg, open_id, hours: leg.span)
  open_id
}

// Removes one helper's offers, as when they aren't trained for the job, or have called in sick.
export mutation turn_down(
  user: User,
  edit db: State,
  edit tx: Tx,
  seen: Seen<SeenHours>,
  helper_id: Text,
) {
  claim if succeeds {
    db.offers_for(seen.value.id)
      == (old db).offers_for(seen.value.id).filter(offer => offer.helper_id != helper_id)
  }

  // The shift still has all the hours that the manager was shown, and the helper has none of them.
  claim if succeeds {
    db.shifts.row(seen.value.id) is some(left)
      and left.span == seen.value.span
      and every piece in left.offers + left.approved_legs() { piece.helper_id != helper_id }
  }

  claim if fails { identical(db, old db) and notices.tell never called }
  claim db.shifts.differs_only_at((old db).shifts, seen.value.id)

  (id, now) = (seen.value.id, minute_of(tx.now))
  shift = access.seen_shift_to(:turn_down, db, user, seen, now, "the offer wasn't turned down")
  db.shifts.put(id, shift.without_helper(helper_id))
  if shift.helper_ids().has(helper_id) {
    notices.tell(edit tx, [helper_id], :decided, id, hours: shift.span)
  }
}
