// Who may see and do what. Queries and mutations get their rows from these functions, and don't
// test the user themselves.

import calls { Seen }
import server/backend { User }
import server/private_rows
import ../share/spans { Minute }
import ./roles
import ./shifts { SeenHours }
import ./state { Shift, State, Status }

pub fn check_on_team(user: User) {
  if roles.is_on_team(user.role) { return }
  fail calls.forbidden("A manager has to let you in first.").with_code("newcomer")
}

// The shifts that end after `since`, with their ids, in the order that they start.
pub fn shifts_since(db: State, user: User, since: Minute) -> List<(Text, Shift)> {
  check_on_team(user)
  db.shifts_ending_after(since)
}

pub fn shift(db: State, user: User, id: Str) -> Shift {
  check_on_team(user)
  db.shifts.get(id) else fail calls.not_found("There's no such shift.")
}

// Why the shift's owner can't make it. This is none if they didn't say, or if `user` may not know.
pub fn reason(db: State, user: User, shift_id: Str) -> Text? {
  claim if result is not none {
    db.reasons.row(shift_id)?.owner == user.id or user.role >= roles.Role.manager.rank()
  }

  stored = try db.reasons.get(shift_id)
  if stored.owner != user.id and not roles.is_manager(user.role) { return none }
  stored.read(private_rows.read_as(stored.owner))?.text
}

pub fn is_on_timesheet(user: User, helper_id: Str) -> Bool {
  helper_id == user.id or roles.is_manager(user.role)
}

pub type Action =
  | offer
  | withdraw
  | turn_down
  | approve
  | move_handover
  | reopen
  | reopen_rest
  | reopen_leg
  | cancel

// Returns the shift if `user` may do `action` to it. Otherwise the page shows why they may not.
pub fn shift_to(action: Action, db: State, user: User, id: Str, now: Minute) -> Shift {
  saved = shift(db, user, id)
  if refusal(action, user, saved, now) is some(why) { fail calls.forbidden(why) }
  saved
}

// The same, for a decision about all the hours that the page showed. If those have changed, that's
// the reason that's given, since any other would speak of just the earliest part.
pub fn seen_shift_to(
  action: Action,
  db: State,
  user: User,
  seen: Seen<SeenHours>,
  now: Minute,
  outcome: Str,
) -> Shift {
  id = seen.value.id
  saved = shift(db, user, id)
  if refusal_by_person(action, saved.owner_id == user.id, roles.is_manager(user.role)) is none {
    current = SeenHours { id, span: saved.span }
    seen.check_unchanged(current, "This shift's hours have changed, so {outcome}.")
  }

  shift_to(action, db, user, id, now)
}

// Returns why someone on the team may not do `action`, or none if they may. The page is sent these
// answers too, so it offers only what the server would allow.
pub fn refusal(action: Action, user: User, saved: Shift, now: Minute) -> Text? {
  (is_owner, is_manager) = (saved.owner_id == user.id, roles.is_manager(user.role))
  refusal_by_time(action, saved.has_started(now), saved.has_ended(now), saved.noun())
    else refusal_by_person(action, is_owner, is_manager)
    else refusal_by_status(action, saved.status, saved.noun())
}

// In these tables, the first row that matches wins. The noun is "shift" or "part".
table refusal_by_time(action: Action, has_started: Bool, has_ended: Bool, noun: Literal) -> Text? {
  :reopen_rest                | false | _     | _ => "This {noun} hasn't started, so reopen all of it."
  :reopen_rest or :reopen_leg | true  | true  | _ => "This {noun} has ended."
  :reopen_rest or :reopen_leg | true  | false | _ => none
  _                           | true  | _     | _ => "This {noun} has already started."
  _                           | false | _     | _ => none
}

table refusal_by_person(action: Action, is_owner: Bool, is_manager: Bool) -> Text? {
  :cancel                        | false | false => "That isn't your shift."
  :offer                         | true  | _     => "This is your own shift."
  :offer or :withdraw or :cancel | _     | _     => none
  _                              | _     | false => "Only a manager can do that."
  _                              | _     | true  => none
}

table refusal_by_status(action: Action, status: Status, noun: Literal) -> Text? {
  _                                      | :canceled   | _ => "This {noun} is off the board."
  :reopen or :reopen_rest or :reopen_leg | :open       | _ => "This {noun} is already open."
  :move_handover                         | :open       | _ => "This {noun} is open, so it has no handover to move."
  _                                      | :open       | _ => none
  :reopen or :reopen_rest or :reopen_leg | :covered(_) | _ => none
  :withdraw or :move_handover            | :covered(_) | _ => none
  :cancel                                | :covered(_) | _ => "It's covered, so a manager has to reopen it."
  _                                      | :covered(_) | _ => "This {noun} is already covered."
}
