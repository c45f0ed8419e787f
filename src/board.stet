// The shifts that the team can see.
import server/backend { Now, User }
import ../share/spans { minute_of }
import ./access
import ./roles { Role }
import ./shown { ShownShift, show }
import ./state { State }

// The shifts that haven't ended, soonest first.
export query upcoming(user: User, db: State, now: Now) -> List<ShownShift> {
  claim succeeds == (user.role >= Role.worker.rank())
  claim if succeeds {
    every found in result { is_current(db, user, now, found.id, found) }
  }

  claim every id: Text {
    if succeeds and db.shifts.row(id) is some(shift) {
      is_on_board = minute_of(now) < shift.span.end and shift.status is not :canceled
      result.any(found => found.id == id) == is_on_board
    }
  }

  minute = minute_of(now)
  access.shifts_since(db, user, minute).map(((id, shift)) => show(db, user, id, shift, minute))
}

export query one(user: User, db: State, now: Now, id: Text) -> ShownShift {
  claim succeeds == (user.role >= Role.worker.rank() and db.shifts.row(id) is not none)
  claim if succeeds { is_current(db, user, now, id, result) }

  show(db, user, id, access.shift(db, user, id), minute_of(now))
}

// This carries the claims of `show` over to what's sent.
spec fn is_current(db: State, user: User, now: Now, id: Text, sent: ShownShift) -> Bool {
  db.shifts.row(id) is some(shift) and sent == show(db, user, id, shift, minute_of(now))
}
