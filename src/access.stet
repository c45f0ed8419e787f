// Who may see and do what. Queries and mutations get their rows from these functions, and don't
// test the user themselves.

import calls
import server/backend { User }
import ../share/spans { Minute }
import ./roles
import ./state { Shift, State }

pub fn check_on_team(user: User) {
  if roles.is_on_team(user.role) { return }
  fail calls.forbidden("A manager has to let you in first.").with_code("newcomer")
}

// The shifts that end after `since`, with their ids, in the order that they start.
pub fn shifts_since(db: State, user: User, since: Minute) -> List<(Text, Shift)> {
  check_on_team(user)
  db.shifts_ending_after(since)
}

pub fn shift(db: State, user: User, id: Str) -> Shift {
  check_on_team(user)
  db.shifts.get(id) else fail calls.not_found("There's no such shift.")
}

pub type Action = offer | withdraw

// Returns the shift if `user` may do `action` to it. Otherwise the page shows why they may not.
pub fn shift_to(action: Action, db: State, user: User, id: Str, now: Minute) -> Shift {
  saved = shift(db, user, id)
  if refusal(action, user, saved, now) is some(reason) { fail calls.forbidden(reason) }
  saved
}

// Returns why someone on the team may not do `action`, or none if they may. The page is sent these
// answers too, so it offers only what the server would allow.
pub fn refusal(action: Action, user: User, saved: Shift, now: Minute) -> Str? {
  if saved.has_started(now) { return "This shift has already started." }
  refusal_by_person(action, is_owner: saved.owner_id == user.id)
}

table refusal_by_person(action: Action, is_owner: Bool) -> Str? {
  :offer | true => "This is your own shift."
  _      | _    => none
}
