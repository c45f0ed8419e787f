// The shifts as the page shows them.
import server/backend { Now, User }
import ../share/spans { Span, minute_of }
import ./access
import ./account
import ./state { State }

pub data ShownShift { key id: Text, job: Text, owner: Text, span: Span, zone: Text }

// The shifts that haven't ended, soonest first.
export query upcoming(user: User, db: State, now: Now) -> List<ShownShift> {
  access.shifts_since(db, user, minute_of(now)).map(((id, shift)) => ShownShift {
    id,
    job: shift.job,
    owner: account.name_of(db, shift.owner_id),
    span: shift.span,
    zone: shift.zone,
  })
}
