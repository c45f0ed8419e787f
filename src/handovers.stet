// Moves the time at which one helper of an approved relay hands over to the next.
import calls
import ../share/relay { Piece }
import ../share/spans { Minute, Span }
import ./account
import ./cover
import ./state { Shift, State }

// `times` has each minute that the handover could be moved to, and the one that it's `at`.
pub data Leeway { key at: Minute, times: Span }

// One for each handover of a covered shift, in order.
pub fn leeways(db: State, shift: Shift) -> List<Leeway> {
  legs = shift.approved_legs()
  if legs.size < 2 { return [] }

  // The shift's own legs are duties too, so this is what each helper could still take on.
  spare = cover.free_parts(shift.offers, cover.duties_during(db, shift.span))
  List.filled_by(legs.size - 1, i => leeway_between(legs[i], legs[i + 1], spare))
}

fn leeway_between(early: Piece, late: Piece, spare: [Piece]) -> Leeway {
  at = late.span.start
  sooner = spare.first_where(it => it.helper_id == late.helper_id and it.span.has(at - 1))
  later = spare.first_where(it => it.helper_id == early.helper_id and it.span.has(at))
  earliest = max(sooner?.span.start else at, early.span.start + 1)
  latest = min(later?.span.end else at, late.span.end - 1)
  Leeway { at, times: Span { start: earliest, end: latest + 1 } }
}

// The shift's legs, once the handover before the one at this position is at `to`. If it can't be,
// this fails and says why.
pub fn move(db: State, shift: Shift, position: Int, to: Minute) -> List<Piece> {
  require 0 < position < shift.approved_legs().size

  legs = shift.approved_legs()
  (early, late) = (legs[position - 1], legs[position])
  from = late.span.start
  if to == from { fail calls.invalid("The handover is already at that time.") }
  if not (early.span.start < to < late.span.end) {
    fail calls.invalid("Both helpers have to keep at least a minute.")
  }

  moved = relay.with_handover(legs, position, to)
  longer = moved[if from < to { position - 1 } else { position }]
  name = account.name_of(db, longer.helper_id)
  if not relay.is_offered(longer, shift.offers) {
    fail calls.invalid("{name} didn't offer all of those hours, so the handover wasn't moved.")
  }

  gained = Piece { ..longer, span: Span { start: min(from, to), end: max(from, to) } }
  near = db.shifts_during(gained.span)
  if near.first_where(((_, it)) => it.has_duty_against(gained)) is some((_, other)) {
    fail calls.invalid(
      "{name} is already on {other.job} at that time, so the handover wasn't moved."
    )
  }

  moved
}
