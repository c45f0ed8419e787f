// Proves that the board tells a coworker nothing about why someone can't make a shift, or whether
// they said. Nothing calls this.
import server/backend { Now, User }
import ../share/spans { Span, minute_of }
import ../share/wall_clock { WallClock }
import ./board
import ./posted_shift
import ./roles { Role }
import ./shown { show }
import ./state { Shift, State }

// Any two reasons look alike too, since each looks the same as having none.
pub fn shift_hides_reason(
  edit db: State,
  user: User,
  now: Now,
  asked_id: Text,
  secret_id: Text,
) -> ProofOnly<Bool> fails nothing {
  claim result

  if may_know(db, user, secret_id) { return proof_only(true) }
  with_reason = outcome(() => board.one(user, db, now, asked_id))
  db.reasons.remove(secret_id)
  without_reason = outcome(() => board.one(user, db, now, asked_id))
  proof_only(identical(with_reason, without_reason))
}

pub fn board_hides_reason(edit db: State, user: User, now: Now, secret_id: Text) -> ProofOnly<Bool>
    fails nothing {
  claim result

  if may_know(db, user, secret_id) { return proof_only(true) }
  with_reason = outcome(() => board.upcoming(user, db, now))
  db.reasons.remove(secret_id)
  spec minute = minute_of(now)
  prove identical(db.shifts_ending_after(minute), (old db).shifts_ending_after(minute))
  prove every shifts: List<(Text, Shift)> {
    identical(posted_shift.spans_of(db, shifts), posted_shift.spans_of(old db, shifts))
  }

  prove every id: Text, shift: Shift, part_of: Span?, clock: WallClock {
    identical(
      show(db, user, id, shift, part_of, clock, minute),
      show(old db, user, id, shift, part_of, clock, minute),
    )
  }

  without_reason = outcome(() => board.upcoming(user, db, now))
  proof_only(identical(with_reason, without_reason))
}

// This doesn't ask access.stet, or a mistake there would change the rule along with the code.
fn may_know(db: State, user: User, shift_id: Str) -> Bool {
  db.reasons.get(shift_id)?.owner == user.id or user.role >= Role.manager.rank()
}

// A refusal could give a reason away too, so those are compared as well.
type Outcome<T, E> = replied(T) | refused(E)

fn outcome<T, E>(ask: fn() -> T fails E) -> Outcome<T, E> {
  :replied(ask() catch refusal { return :refused(refusal) })
}
