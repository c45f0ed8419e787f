// The shifts that the team can see.
import server/backend { Now, User }
import ../share/spans { minute_of }
import ./access
import ./shown { ShownShift, show }
import ./state { State }

// The shifts that haven't ended, soonest first.
export query upcoming(user: User, db: State, now: Now) -> List<ShownShift> {
  minute = minute_of(now)
  access.shifts_since(db, user, minute).map(((id, shift)) => show(db, user, id, shift, minute))
}

export query one(user: User, db: State, now: Now, id: Text) -> ShownShift {
  show(db, user, id, access.shift(db, user, id), minute_of(now))
}
