// Who may see and do what. Queries and mutations get their rows from these functions, and don't
// test the user themselves.

import calls
import server/backend { User }
import ../share/spans { Minute }
import ./roles
import ./state { Shift, State }

pub fn check_on_team(user: User) {
  if roles.is_on_team(user.role) { return }
  fail calls.forbidden("A manager has to let you in first.").with_code("newcomer")
}

// The shifts that end after `since`, with their ids, in the order that they start.
pub fn shifts_since(db: State, user: User, since: Minute) -> List<(Text, Shift)> {
  check_on_team(user)
  db.shifts_ending_after(since)
}
