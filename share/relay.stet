// Joins offers into a relay, and says whether a relay covers its shift.
part relay_proofs

import ./spans { Minute, Span }

// Some of one helper's time. It's either an offer, or a leg of a relay, which they would work.
pub data Piece { helper_id: Text, span: Span }

// Whether the two would have one person in two places at once.
pub fn Piece.clashes_with(self, other: Piece) -> Bool {
  @helper_id == other.helper_id and @span.overlaps(other.span)
}

// Whether the two are really one stretch of one person's time.
pub fn Piece.joins(self, other: Piece) -> Bool {
  @helper_id == other.helper_id and @span.touches(other.span)
}

// Goes through the shift from its start, each time choosing the offer that reaches furthest. If
// nobody has offered a stretch, the legs leave a gap and go on after it.
pub fn propose(shift: Span, offers: [Piece]) -> List<Piece> {
  claim every leg in result { shift.contains(leg.span) and is_offered(leg, offers) }
  claim are_in_order(result)
  claim every i in 0..result.size {
    is_best_leg(shift, offers, handover(shift, result, i), result[i])
  }

  claim every offer in offers {
    end = handover(shift, result, result.size)
    end == shift.end or not offer.span.has(end)
  }

  claim every minute: Minute {
    if shift.has(minute) and is_anyones(offers, minute) { is_anyones(result, minute) }
  }

  var legs = List<Piece>(), reached: Minute = shift.start
  while reached < shift.end {
    invariant shift.start <= handover(shift, legs, legs.size) <= reached
    invariant every leg in legs { shift.contains(leg.span) and is_offered(leg, offers) }
    invariant are_in_order(legs) and every leg in legs { leg.span.end <= reached }
    invariant every i in 0..legs.size {
      is_best_leg(shift, offers, handover(shift, legs, i), legs[i])
    }

    invariant every offer in offers {
      end = handover(shift, legs, legs.size)
      end == reached or not offer.span.has(end)
    }

    invariant every minute: Minute {
      if shift.start <= minute < reached and is_anyones(offers, minute) { is_anyones(legs, minute) }
    }

    if furthest_reaching(offers, reached) is some(offer) {
      span = Span { start: reached, end: min(offer.span.end, shift.end) }
      legs.push(Piece { helper_id: offer.helper_id, span })
      reached = span.end
    } else {
      reached = next_start(offers, reached) else shift.end
    }
  }

  legs
}

// Of the offers that include `minute`, this is the one that ends last. A tie goes to the first.
fn furthest_reaching(offers: [Piece], minute: Minute) -> Piece? {
  offers.filter(offer => offer.span.has(minute)).max_by(offer => offer.span.end)
}

fn next_start(offers: [Piece], minute: Minute) -> Minute? {
  offers.map(offer => offer.span.start).filter(start => start > minute).min()
}

// Whether the legs run end to end through the whole shift, each within one of its helper's offers.
pub fn is_valid(shift: Span, offers: [Piece], legs: [Piece]) -> Bool {
  runs_through(shift, legs) and legs.all(leg => is_offered(leg, offers))
}

pub fn is_offered(leg: Piece, offers: [Piece]) -> Bool {
  offers.any(offer => offer.helper_id == leg.helper_id and offer.span.contains(leg.span))
}

// Whether there's at least a minute between any two offers from one helper. This judges the code
// that calls `joins`, so it doesn't call that.
pub fn are_apart(offers: [Piece]) -> Bool {
  every i in 0..offers.size {
    every j in 0..i {
      offers[i].helper_id != offers[j].helper_id
        or offers[i].span.end < offers[j].span.start
        or offers[j].span.end < offers[i].span.start
    }
  }
}

pub fn runs_through(shift: Span, legs: [Piece]) -> Bool {
  claim result
    == (handover(shift, legs, legs.size) == shift.end
      and every i in 0..legs.size { legs[i].span.start == handover(shift, legs, i) })

  var reached = shift.start
  for done, leg in legs {
    invariant reached == handover(shift, legs, done)
    invariant every i in 0..done { legs[i].span.start == handover(shift, legs, i) }

    if leg.span.start != reached { return false }
    reached = leg.span.end
  }

  reached == shift.end
}

// The stretches of the shift that no leg covers.
pub fn gaps(shift: Span, legs: [Piece]) -> List<Span> {
  claim every minute: Minute {
    result.any(gap => gap.has(minute)) == (shift.has(minute) and not is_anyones(legs, minute))
  }

  shift.without(legs.map(leg => leg.span))
}

// Divides the shift into its gaps and its unbroken runs of legs, in order.
pub fn stretches(shift: Span, legs: [Piece]) -> List<Span> {
  claim divide(shift.start, shift.end, result)
  claim every span in result { is_unbroken(span.start, span.end, legs) }

  var found = List<Span>(), start: Minute = shift.start
  for minute in shift.start + 1..shift.end {
    invariant shift.start <= start < minute and divide(shift.start, start, found)
    invariant every span in found { is_unbroken(span.start, span.end, legs) }
    invariant is_unbroken(start, minute, legs)

    if legs.any(leg => leg.span.has(minute)) != legs.any(leg => leg.span.has(start)) {
      found.push(Span { start, end: minute })
      start = minute
    }
  }

  found.push(Span { start, end: shift.end })
  found
}

// The legs, with the one at this position taking over from the one before it at `to`.
pub fn with_handover(legs: [Piece], position: Int, to: Minute) -> List<Piece> {
  require 0 < position < legs.size and legs[position - 1].span.start < to < legs[position].span.end

  var moved: List<Piece> = legs
  moved[position - 1].span.end = to
  moved[position].span.start = to
  moved
}

// The spans of one helper's pieces, earliest first.
pub fn hours_of(helper_id: Str, pieces: [Piece]) -> List<Span> {
  claim every span: Span { result.has(span) == pieces.has(Piece { helper_id, span }) }

  own = pieces.filter(piece => piece.helper_id == helper_id)
  own.map(piece => piece.span).sorted_by(span => span.start)
}

// The pieces, trimmed to the span, in the same order.
pub fn within(span: Span, pieces: [Piece]) -> List<Piece> {
  claim every helper_id: Text, minute: Minute {
    has_minute(result, helper_id, minute)
      == (span.start <= minute < span.end and has_minute(pieces, helper_id, minute))
  }

  claim every kept in result { span.contains(kept.span) and is_offered(kept, pieces) }
  claim if are_apart(pieces) { are_apart(result) }

  pieces.filter_map(piece => Piece {
    helper_id: piece.helper_id,
    span: try piece.span.within(span),
  })
}
