// The shifts that the team can see.
import zone { Zone }
import server/backend { Now, User }
import ../share/relay
import ../share/spans { minute_of }
import ./access
import ./handovers { Leeway }
import ./local_hours { clock_for, saved_zone, workplace_zone }
import ./posted_shift { PostedShift }
import ./roles { Role }
import ./shown { ShownPart, ShownShift, show, show_part }
import ./state { State }

// The shifts that haven't ended, soonest first.
export query upcoming(user: User, db: State, now: Now) -> List<ShownShift> {
  claim succeeds == (user.role >= Role.worker.rank())
  claim if succeeds {
    every found in result {
      is_current(db, user, now, workplace_zone(db), found.id, found)
    }
  }

  claim every id: Text {
    if succeeds and db.shifts.row(id) is some(shift) {
      is_on_board = minute_of(now) < shift.span.end and shift.status is not :canceled
      result.any(found => found.id == id) == is_on_board
    }
  }

  // By a rule in rules.stet, every shift on the board is in the workplace's zone.
  (place, minute) = (workplace_zone(db), minute_of(now))
  shifts = access.shifts_since(db, user, minute)
  posted = posted_shift.spans_of(db, shifts)
  shifts.map(((id, shift)) => {
    part_of = posted.get(id)
    show(db, user, id, shift, part_of, clock_for(place, part_of else shift.span), minute)
  })
}

export query one(user: User, db: State, now: Now, id: Text) -> ShownShift {
  claim succeeds == (user.role >= Role.worker.rank() and db.shifts.row(id) is not none)
  claim if succeeds and db.shifts.row(id) is some(saved) {
    is_current(db, user, now, saved_zone(saved.zone), id, result)
  }

  shift = access.shift(db, user, id)
  part_of = posted_shift.spans_of(db, [(id, shift)]).get(id)
  clock = clock_for(saved_zone(shift.zone), part_of else shift.span)
  show(db, user, id, shift, part_of, clock, minute_of(now))
}

// This is empty unless the shift is a part. It includes those that have ended or been taken off.
export query parts(user: User, db: State, now: Now, id: Text) -> List<ShownPart> {
  if not access.shift(db, user, id).is_part() { return [] }
  PostedShift(db, id).parts.map(((part_id, part)) => show_part(db, part_id, part, minute_of(now)))
}

// How far each handover could be moved. This is empty unless the reader may move them.
export query leeways(user: User, db: State, now: Now, id: Text) -> List<Leeway> {
  claim if db.shifts.row(id) is some(saved) and user.role >= Role.manager.rank() {
    is_sound = state.has_valid_relay(saved) and relay.are_apart(saved.offers)
    if is_sound and minute_of(now) < saved.span.start {
      succeeds and handovers.are_exact(db, saved, result)
    }
  }

  shift = access.shift(db, user, id)
  if access.refusal(:move_handover, user, shift, minute_of(now)) is not none { return [] }
  handovers.leeways(db, shift)
}

// This carries the claims of `show` over to what's sent.
spec fn is_current(
  db: State,
  user: User,
  now: Now,
  place: Zone,
  id: Text,
  sent: ShownShift,
) -> Bool {
  shift = db.shifts.row(id) else return false
  clock = clock_for(place, sent.part_of else shift.span)
  sent == show(db, user, id, shift, sent.part_of, clock, minute_of(now))
}
