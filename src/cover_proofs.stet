// What it means for a relay to be possible, minute by minute. None of this runs.
part of cover

pub spec fn can_work(db: State, shift: Shift, helper_id: Str, minute: Minute) -> Bool {
  has_minute(shift.offers, helper_id, minute) and not db.is_busy(helper_id, minute)
}

pub spec fn can_work_leg(db: State, shift: Shift, leg: Piece) -> Bool {
  every minute: Minute {
    if leg.span.start <= minute < leg.span.end { can_work(db, shift, leg.helper_id, minute) }
  }
}

// Whether the legs fill the shift, and each helper has offered their minutes and is free for them.
pub spec fn is_possible(db: State, shift: Shift, legs: [Piece]) -> Bool {
  relay.runs_through(shift.span, legs) and every leg in legs { can_work_leg(db, shift, leg) }
}

// Whether the legs could all be worked, one after another. They may leave gaps.
pub spec fn may_be_proposed(db: State, shift: Shift, legs: [Piece]) -> Bool {
  relay.are_in_order(legs) and every leg in legs {
    relay.is_offered(leg, shift.offers) and can_work_leg(db, shift, leg)
  }
}

// Cutting out the busy hours leaves each leg that could be worked in one piece.
pub proof fn stays_whole(db: State, shift: Shift, leg: Piece) {
  require relay.are_apart(shift.offers) and can_work_leg(db, shift, leg)
  claim relay.is_offered(leg, free_pieces(shift.offers, duties_during(db, shift.span)))

  relay.lies_in_one_offer(leg, shift.offers)
  prove every duty in duties_during(db, shift.span) { not duty.clashes_with(leg) } by {
    if duty.clashes_with(leg) {
      minute = max(duty.span.start, leg.span.start)
      prove has_minute(duties_during(db, shift.span), leg.helper_id, minute)
      prove can_work(db, shift, leg.helper_id, minute)
    }
  }
}
