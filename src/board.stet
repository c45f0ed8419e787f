// The shifts that the team can see.
import zone { Zone }
import server/backend { Now, User }
import ../share/spans { minute_of }
import ./access
import ./local_hours { clock_for, saved_zone, workplace_zone }
import ./roles { Role }
import ./shown { ShownShift, show }
import ./state { State }

// The shifts that haven't ended, soonest first.
export query upcoming(user: User, db: State, now: Now) -> List<ShownShift> {
  claim succeeds == (user.role >= Role.worker.rank())
  claim if succeeds {
    every found in result {
      is_current(db, user, now, workplace_zone(db), found.id, found)
    }
  }

  claim every id: Text {
    if succeeds and db.shifts.row(id) is some(shift) {
      is_on_board = minute_of(now) < shift.span.end and shift.status is not :canceled
      result.any(found => found.id == id) == is_on_board
    }
  }

  // By a rule in rules.stet, every shift on the board is in the workplace's zone.
  (place, minute) = (workplace_zone(db), minute_of(now))
  access.shifts_since(db, user, minute)
    .map(((id, shift)) => show(db, user, id, shift, clock_for(place, shift.span), minute))
}

export query one(user: User, db: State, now: Now, id: Text) -> ShownShift {
  claim succeeds == (user.role >= Role.worker.rank() and db.shifts.row(id) is not none)
  claim if succeeds and db.shifts.row(id) is some(saved) {
    is_current(db, user, now, saved_zone(saved.zone), id, result)
  }

  shift = access.shift(db, user, id)
  show(db, user, id, shift, clock_for(saved_zone(shift.zone), shift.span), minute_of(now))
}

// This carries the claims of `show` over to what's sent.
spec fn is_current(
  db: State,
  user: User,
  now: Now,
  place: Zone,
  id: Text,
  sent: ShownShift,
) -> Bool {
  db.shifts.row(id) is some(shift)
    and sent == show(db, user, id, shift, clock_for(place, shift.span), minute_of(now))
}
