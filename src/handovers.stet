// Moves the time at which one helper of an approved relay hands over to the next.
part handovers_proofs

import calls
import ../share/relay { Piece }
import ../share/spans { Minute, Span }
import ./account
import ./cover
import ./state { Shift, State }

// `times` has each minute that the handover could be moved to, and the one that it's `at`.
pub data Leeway { key at: Minute, times: Span }

// One for each handover of a covered shift, in order.
pub fn leeways(db: State, shift: Shift) -> List<Leeway> {
  require state.has_valid_relay(shift)
  claim if relay.are_apart(shift.offers) { are_exact(db, shift, result) }

  legs = shift.approved_legs()
  if legs.size < 2 { return [] }

  // The shift's own legs are duties too, so this is what each helper could still take on.
  spare = cover.free_pieces(shift.offers, cover.duties_during(db, shift.span))
  found = List.filled_by(legs.size - 1, i => leeway_between(legs[i], legs[i + 1], spare))
  prove every i in 0..found.size {
    every to: Minute {
      if relay.are_apart(shift.offers) and to != found[i].at {
        found[i].times.has(to) == is_possible(db, shift, i + 1, to)
      }
    }
  } by {
    has_spare_hours(db, shift, i + 1, to)
  }

  found
}

fn leeway_between(early: Piece, late: Piece, spare: [Piece]) -> Leeway {
  require early.span.end == late.span.start
  claim result.at == late.span.start and result.times.has(result.at)
  claim every to: Minute {
    if to != result.at {
      helper_id = if result.at < to { early.helper_id } else { late.helper_id }
      result.times.has(to)
        == (early.span.start < to < late.span.end and any it in spare {
          it.helper_id == helper_id
            and it.span.start <= min(result.at, to)
            and max(result.at, to) <= it.span.end
        })
    }
  }

  at = late.span.start
  sooner = spare.filter(it => it.helper_id == late.helper_id and it.span.has(at - 1))
  later = spare.filter(it => it.helper_id == early.helper_id and it.span.has(at))
  earliest = max(sooner.map(it => it.span.start).min() else at, early.span.start + 1)
  latest = min(later.map(it => it.span.end).max() else at, late.span.end - 1)
  Leeway { at, times: Span { start: earliest, end: latest + 1 } }
}

// The position of the leg that takes over at this minute. The first takes over from nobody.
pub fn position_of(handover: Minute, legs: [Piece]) -> Int? {
  position = try legs.find_where(leg => leg.span.start == handover)
  if position > 0 { position } else { none }
}

// The shift's legs, once the handover before the one at this position is at `to`. If it can't be,
// this fails and says why.
pub fn move(db: State, shift: Shift, position: Int, to: Minute) -> List<Piece> {
  require 0 < position < shift.approved_legs().size and state.has_valid_relay(shift)

  spec given = shift.approved_legs()
  claim if relay.are_apart(shift.offers) { succeeds == is_possible(db, shift, position, to) }
  claim if succeeds {
    result == relay.with_handover(given, position, to)
      and to != given[position].span.start
      and has_moved(given, result, given[position].span.start, to)
      and keeps_other_minutes(given, result, given[position].span.start, to)
      and adds_only_free_minutes(db, given, result)
      and relay.is_valid(shift.span, shift.offers, result)
  }

  legs = shift.approved_legs()
  (early, late) = (legs[position - 1], legs[position])
  from = late.span.start
  if to == from { fail calls.invalid("The handover is already at that time.") }
  if not (early.span.start < to < late.span.end) {
    fail calls.invalid("Both helpers have to keep at least a minute.")
  }

  proof relay.runs_in_order(shift.span, legs)
  moved = relay.with_handover(legs, position, to)
  longer = moved[if from < to { position - 1 } else { position }]
  name = account.name_of(db, longer.helper_id)
  proof lengthens_within_offer(if from < to { early } else { late }, longer, shift.offers)
  if not relay.is_offered(longer, shift.offers) {
    fail calls.invalid("{name} didn't offer all of those hours, so the handover wasn't moved.")
  }

  gained = Piece { ..longer, span: Span { start: min(from, to), end: max(from, to) } }
  near = db.shifts_during(gained.span)
  if near.first_where(((_, it)) => it.has_duty_against(gained)) is some((_, other)) {
    fail calls.invalid(
      "{name} is already on {other.job} at that time, so the handover wasn't moved."
    )
  }

  moved
}
