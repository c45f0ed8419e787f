// Finds who is due in two places: on an open shift of their own, and in cover that they've taken.
import ../share/relay { Piece }
import ../share/spans { Minute }
import ./state { Shift, State }

// The stretches of this shift for which someone is also due on another. Each is whole, and those
// that have ended are left out.
pub fn on(db: State, shift: Shift, now: Minute) -> List<Piece> {
  elsewhere = rivals_of(db, shift).flat_map(((_, other)) => other.duties())
  shift.duties().flat_map(duty => {
    clear = duty.span.without(relay.hours_of(duty.helper_id, elsewhere))
    shared = duty.span.without(clear).filter(span => now < span.end)
    shared.map(span => Piece { helper_id: duty.helper_id, span })
  })
}

fn rivals_of(db: State, shift: Shift) -> List<(Text, Shift)> {
  match shift.status {
    :open => db.covered_during(shift.span)
    :covered(_) => db.shifts_during(shift.span).filter(((_, other)) => other.status is :open)
    :canceled => []
  }
}
