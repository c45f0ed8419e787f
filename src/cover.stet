// Works out a shift's relay, given where else its helpers have to be.
import ../share/relay { Piece }
import ../share/spans { Span }
import ./state { Shift, State }

// The legs that were approved, or else the ones that are proposed.
pub fn legs_of(db: State, shift: Shift) -> List<Piece> {
  if shift.status is not :open { return shift.approved_legs() }
  relay.propose(shift.span, free_parts(shift.offers, duties_during(db, shift.span)))
}

pub fn is_complete(db: State, shift: Shift) -> Bool {
  relay.runs_through(shift.span, legs_of(db, shift))
}

// Who has to work when, on every shift that shares a minute with `span`.
pub fn duties_during(db: State, span: Span) -> List<Piece> {
  db.shifts_during(span).flat_map(((_, shift)) => shift.duties())
}

// The offers, without the minutes in which their helpers have a duty.
pub fn free_parts(offers: [Piece], duties: [Piece]) -> List<Piece> {
  offers.flat_map(offer => {
    busy = relay.hours_of(offer.helper_id, duties)
    offer.span.without(busy).map(span => Piece { helper_id: offer.helper_id, span })
  })
}
