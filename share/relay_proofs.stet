// What's proved of every relay. None of this runs.
part of relay

// Nobody is left alone at the counter, and nobody comes in to find someone else there.
pub proof fn covers_each_minute_once(shift: Span, offers: [Piece], legs: [Piece], minute: Minute) {
  require is_valid(shift, offers, legs)
  claim at_work(legs, minute) == (if shift.start <= minute < shift.end { 1 } else { 0 })

  counts_so_far(shift, legs, minute, legs.size)
}

pub proof fn gives_only_offered_minutes(
  shift: Span,
  offers: [Piece],
  legs: [Piece],
  minute: Minute,
) {
  require is_valid(shift, offers, legs)
  claim every leg in legs {
    if leg.span.start <= minute < leg.span.end {
      any offer in offers {
        offer.helper_id == leg.helper_id and offer.span.start <= minute < offer.span.end
      }
    }
  }
}

// If the offers allow any relay at all, then the proposal is one, and it has no more legs.
pub proof fn proposes_fewest_handovers(shift: Span, offers: [Piece], rival: [Piece]) {
  require is_valid(shift, offers, rival)
  claim is_valid(shift, offers, propose(shift, offers))
  claim propose(shift, offers).size <= rival.size

  legs = propose(shift, offers)
  stays_ahead(shift, offers, rival, min(legs.size, rival.size))
  prove every i in 0..=legs.size {
    handover(shift, legs, i) == shift.end
      or any offer in offers { offer.span.has(handover(shift, legs, i)) }
  } by {
    has_an_offer(shift, offers, rival, handover(shift, legs, i), rival.size)
  }
}

pub proof fn is_whole_without_gaps(shift: Span, offers: [Piece]) {
  claim runs_through(shift, propose(shift, offers))
    == gaps(shift, propose(shift, offers)).is_empty()

  legs = propose(shift, offers)
  if gaps(shift, legs).first() is some(gap) {
    prove shift.has(gap.start) and not is_anyones(legs, gap.start)
    if runs_through(shift, legs) { counts_so_far(shift, legs, gap.start, legs.size) }
  } else {
    prove every i in 0..=legs.size {
      handover(shift, legs, i) == shift.end or is_anyones(legs, handover(shift, legs, i))
    }
  }
}

// Since a helper's offers never touch, a stretch of minutes that they've offered is in just one.
pub proof fn lies_in_one_offer(leg: Piece, offers: [Piece]) {
  require are_apart(offers)
  require every minute: Minute {
    if leg.span.has(minute) { has_minute(offers, leg.helper_id, minute) }
  }

  claim is_offered(leg, offers)

  prove has_minute(offers, leg.helper_id, leg.span.start)
}

pub spec fn is_anyones(pieces: [Piece], minute: Minute) -> Bool {
  any piece in pieces { piece.span.start <= minute < piece.span.end }
}

// Whether one of the helper's pieces includes this minute.
pub spec fn has_minute(pieces: [Piece], helper_id: Str, minute: Minute) -> Bool {
  any piece in pieces {
    piece.helper_id == helper_id and piece.span.start <= minute < piece.span.end
  }
}

// When the first `count` legs are over.
spec fn handover(shift: Span, legs: [Piece], count: Int) -> Minute {
  if 0 < count <= legs.size { legs[count - 1].span.end } else { shift.start }
}

// If anyone can take over at `from`, the leg begins then, and none of them could stay longer.
spec fn is_best_leg(shift: Span, offers: [Piece], from: Minute, leg: Piece) -> Bool {
  from <= leg.span.start and every offer in offers {
    if offer.span.has(from) {
      leg.span.start == from and leg.span.end >= min(offer.span.end, shift.end)
    }
  }
}

spec fn at_work(legs: [Piece], minute: Minute) -> Int {
  legs.count(leg => leg.span.start <= minute < leg.span.end)
}

proof fn counts_so_far(shift: Span, legs: [Piece], minute: Minute, count: Size) {
  require runs_through(shift, legs) and count <= legs.size
  claim shift.start <= handover(shift, legs, count)
  claim at_work(legs[..count], minute)
    == (if shift.start <= minute < handover(shift, legs, count) { 1 } else { 0 })

  if count > 0 { counts_so_far(shift, legs, minute, count - 1) }
}

proof fn has_an_offer(shift: Span, offers: [Piece], legs: [Piece], minute: Minute, count: Size) {
  require is_valid(shift, offers, legs) and count <= legs.size
  claim if shift.start <= minute < handover(shift, legs, count) {
    any offer in offers { offer.span.has(minute) }
  }

  if count > 0 { has_an_offer(shift, offers, legs, minute, count - 1) }
}

// After the same number of legs, the proposal has got at least as far as any other relay.
proof fn stays_ahead(shift: Span, offers: [Piece], rival: [Piece], count: Size) {
  require is_valid(shift, offers, rival)
  require count <= rival.size and count <= propose(shift, offers).size
  claim handover(shift, propose(shift, offers), count)
    >= min(handover(shift, rival, count), shift.end)

  if count > 0 { stays_ahead(shift, offers, rival, count - 1) }
}

// Whether the spans are in order, and have each of these minutes once, and no other.
pub spec fn divide(from: Minute, until: Minute, spans: [Span]) -> Bool {
  (every span in spans { from <= span.start and span.end <= until })
    and (every j in 0..spans.size {
      every i in 0..j { spans[i].end <= spans[j].start }
    })
    and (spans.is_empty() or spans[0].start == from)
    and every minute: Minute {
      if from <= minute < until {
        any span in spans { span.start <= minute < span.end }
      }
    }
}

// Whether someone has all of these minutes, or nobody has any.
pub spec fn is_unbroken(from: Minute, until: Minute, legs: [Piece]) -> Bool {
  every minute: Minute {
    if from <= minute < until { is_anyones(legs, minute) == is_anyones(legs, from) }
  }
}

pub spec fn are_in_order(legs: [Piece]) -> Bool {
  every j in 0..legs.size {
    every i in 0..j { legs[i].span.end <= legs[j].span.start }
  }
}

pub spec fn fill(span: Span, legs: [Piece]) -> Bool {
  every minute: Minute {
    if span.start <= minute < span.end { is_anyones(legs, minute) }
  }
}

// A relay that's cut short at either end, along with its offers, is a relay for the shorter shift.
pub proof fn stays_valid_when_cut(shift: Span, offers: [Piece], legs: [Piece], part: Span) {
  require shift.contains(part)
  claim if is_valid(shift, offers, legs) {
    is_valid(part, within(part, offers), within(part, legs))
  }

  if is_valid(shift, offers, legs) {
    fills_so_far(shift, legs, legs.size)
    is_valid_where_filled(part, offers, legs)
  }
}

pub proof fn runs_in_order(shift: Span, legs: [Piece]) {
  require runs_through(shift, legs)
  claim are_in_order(legs)

  fills_so_far(shift, legs, legs.size)
}

proof fn fills_so_far(shift: Span, legs: [Piece], count: Size) {
  require runs_through(shift, legs) and count <= legs.size
  claim every j in 0..count {
    every i in 0..j { legs[i].span.end <= legs[j].span.start }
  }

  claim every i in 0..count { legs[i].span.end <= handover(shift, legs, count) }
  claim every minute: Minute {
    if shift.start <= minute < handover(shift, legs, count) { is_anyones(legs, minute) }
  }

  if count > 0 { fills_so_far(shift, legs, count - 1) }
}

// Legs that have gaps elsewhere are still a relay for any stretch that they fill.
pub proof fn is_valid_where_filled(part: Span, offers: [Piece], legs: [Piece]) {
  require are_in_order(legs) and fill(part, legs)
  require every leg in legs { is_offered(leg, offers) }
  claim is_valid(part, within(part, offers), within(part, legs))

  cuts_so_far(legs, part, legs.size)
  prove is_anyones(legs, part.end - 1)
}

proof fn cuts_so_far(legs: [Piece], part: Span, count: Size) {
  require are_in_order(legs) and fill(part, legs) and count <= legs.size

  spec kept = within(part, legs[..count])
  claim handover(part, kept, kept.size) == handover(part, legs, count).clamp(part.start, part.end)
  claim every i in 0..kept.size { kept[i].span.start == handover(part, kept, i) }

  if count > 0 {
    cuts_so_far(legs, part, count - 1)
    reached = max(handover(part, legs, count - 1), part.start)
    prove reached >= part.end or is_anyones(legs, reached)
    prove reached >= part.end or legs[count - 1].span.start <= reached
  }
}
