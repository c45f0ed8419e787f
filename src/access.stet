// Who may see and do what. Queries and mutations get their rows from these functions, and don't
// test the user themselves.

import server/backend { User }
import ./state { Shift, State, longest_shift }

// The shifts that end after `since`, with their ids, in the order that they start.
pub fn shifts_since(db: State, _user: User, since: Int) -> List<(Text, Shift)> {
  recent = db.shifts.all_by(it => it.start).from(since - longest_shift).to_list()
  recent.filter(((_, shift)) => shift.span.end > since)
}
