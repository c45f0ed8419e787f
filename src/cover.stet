// Works out a shift's relay, given where else its helpers have to be.
part cover_proofs

import ../share/relay { Piece, has_minute }
import ../share/spans { Minute, Span }
import ./state { Shift, State }

// The legs that were approved, or else the ones that are proposed.
pub fn current_legs(db: State, shift: Shift) -> List<Piece> {
  claim if shift.status is :covered(approval) { result == approval.legs }

  claim if shift.status is :open { may_be_proposed(db, shift, result) }

  // Nobody is proposed for a minute that they can't work, and none that they can is left as a gap.
  claim every leg in result {
    if shift.status is :open { can_work_leg(db, shift, leg) }
  }

  claim every helper_id: Text, minute: Minute {
    if shift.status is :open and can_work(db, shift, helper_id, minute) {
      relay.is_anyones(result, minute)
    }
  }

  // If any relay is possible, then the proposal is one, and it has no more handovers.
  claim every rival: List<Piece> {
    if shift.status is :open and relay.are_apart(shift.offers) and is_possible(db, shift, rival) {
      relay.runs_through(shift.span, result) and result.size <= rival.size
    }
  }

  claim if shift.status is :open {
    relay.runs_through(shift.span, result) == relay.gaps(shift.span, result).is_empty()
  }

  if shift.status is not :open { return shift.approved_legs() }

  // Otherwise one person's many shifts on one day would each have to look through all the others.
  if shift.offers.is_empty() { return [] }

  free = free_pieces(shift.offers, duties_during(db, shift.span))
  legs = relay.propose(shift.span, free)
  proof relay.is_whole_without_gaps(shift.span, free)
  prove every rival: List<Piece> {
    if relay.are_apart(shift.offers) and is_possible(db, shift, rival) {
      relay.runs_through(shift.span, legs) and legs.size <= rival.size
    }
  } by {
    if relay.are_apart(shift.offers) and is_possible(db, shift, rival) {
      prove every leg in rival { relay.is_offered(leg, free) } by { stays_whole(db, shift, leg) }
      relay.proposes_fewest_handovers(shift.span, free, rival)
    }
  }

  legs
}

pub fn is_complete(db: State, shift: Shift) -> Bool {
  relay.runs_through(shift.span, current_legs(db, shift))
}

// Who has to work when, on every shift that shares a minute with `span`.
pub fn duties_during(db: State, span: Span) -> List<Piece> {
  claim every person_id: Text, minute: Minute {
    if span.has(minute) {
      has_minute(result, person_id, minute) == db.is_busy(person_id, minute)
    }
  }

  db.shifts_during(span).flat_map(((_, shift)) => shift.duties())
}

// The offers, without the minutes in which their helpers have a duty.
pub fn free_pieces(offers: [Piece], duties: [Piece]) -> List<Piece> {
  claim every helper_id: Text, minute: Minute {
    has_minute(result, helper_id, minute)
      == (has_minute(offers, helper_id, minute) and not has_minute(duties, helper_id, minute))
  }

  claim every leg: Piece {
    relay.is_offered(leg, result)
      == (relay.is_offered(leg, offers) and not duties.any(duty => duty.clashes_with(leg)))
  }

  offers.flat_map(offer => {
    busy = relay.hours_of(offer.helper_id, duties)
    offer.span.without(busy).map(span => Piece { helper_id: offer.helper_id, span })
  })
}
