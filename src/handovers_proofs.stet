// What a move comes to, minute by minute. None of this runs.
part of handovers

// Whether the handover before the leg at this position may move to `to`. Both legs keep a minute,
// and whoever gains one has offered it and has nowhere else to be.
pub spec fn is_possible(db: State, shift: Shift, position: Int, to: Minute) -> Bool {
  legs = shift.approved_legs()
  if not (0 < position < legs.size) { return false }
  (early, late) = (legs[position - 1], legs[position])
  early.span.start < to < late.span.end and to != late.span.start and every minute: Minute {
    (if late.span.start <= minute < to { cover.can_work(db, shift, early.helper_id, minute) })
      and if to <= minute < late.span.start { cover.can_work(db, shift, late.helper_id, minute) }
  }
}

// Whether the same people work in the same order, and just the handover at `from` is now at `to`.
pub spec fn has_moved(given: [Piece], moved: [Piece], from: Minute, to: Minute) -> Bool {
  moved.size == given.size and every i in 0..given.size {
    Span { start, end } = given[i].span
    moved[i].helper_id == given[i].helper_id
      and moved[i].span.start == (if start == from { to } else { start })
      and moved[i].span.end == (if end == from { to } else { end })
  }
}

// Whether the same people work each minute that isn't between the two times.
pub spec fn keeps_other_minutes(given: [Piece], moved: [Piece], from: Minute, to: Minute) -> Bool {
  every person_id: Text, minute: Minute {
    min(from, to) <= minute < max(from, to)
      or relay.has_minute(moved, person_id, minute) == relay.has_minute(given, person_id, minute)
  }
}

// Whether nobody has gained a minute in which they had somewhere to be.
pub spec fn adds_only_free_minutes(db: State, given: [Piece], moved: [Piece]) -> Bool {
  every person_id: Text, minute: Minute {
    if relay.has_minute(moved, person_id, minute)
        and not relay.has_minute(given, person_id, minute) {
      not db.is_busy(person_id, minute)
    }
  }
}

// Whether there's one for each handover, with its own time and just those that it may move to.
pub spec fn are_exact(db: State, shift: Shift, found: [Leeway]) -> Bool {
  legs = shift.approved_legs()
  found.size == max(legs.size - 1, 0) and every i in 0..found.size {
    found[i].at == legs[i + 1].span.start and every to: Minute {
      found[i].times.has(to) == (to == found[i].at or is_possible(db, shift, i + 1, to))
    }
  }
}

// If the helper who gains has offered each of those minutes, their longer leg is in one offer.
proof fn lengthens_within_offer(leg: Piece, longer: Piece, offers: [Piece]) {
  require relay.is_offered(leg, offers) and leg.helper_id == longer.helper_id
  claim if relay.are_apart(offers) and not relay.is_offered(longer, offers) {
    any minute: Minute {
      longer.span.has(minute)
        and not leg.span.has(minute)
        and not relay.has_minute(offers, leg.helper_id, minute)
    }
  }

  is_all_offered = every minute: Minute {
    if longer.span.has(minute) { relay.has_minute(offers, longer.helper_id, minute) }
  }

  if relay.are_apart(offers) and is_all_offered { relay.lies_in_one_offer(longer, offers) }
}

// A move is possible just if the minutes that it hands over are in one of the helper's free pieces.
proof fn has_spare_hours(db: State, shift: Shift, position: Int, to: Minute) {
  spec legs = shift.approved_legs()

  require 0 < position < legs.size and state.has_valid_relay(shift)

  spec from = legs[position].span.start
  spec helper_id = legs[if from < to { position - 1 } else { position }].helper_id
  spec spare = cover.free_pieces(shift.offers, cover.duties_during(db, shift.span))
  spec is_inside = legs[position - 1].span.start < to < legs[position].span.end
  claim if relay.are_apart(shift.offers) and to != from {
    is_possible(db, shift, position, to)
      == (is_inside and any it in spare {
        it.helper_id == helper_id
          and it.span.start <= min(from, to)
          and max(from, to) <= it.span.end
      })
  }

  if not relay.are_apart(shift.offers) or to == from or not is_inside { return }
  gained = Piece { helper_id, span: Span { start: min(from, to), end: max(from, to) } }
  prove shift.span.contains(gained.span)
  prove is_possible(db, shift, position, to) == cover.can_work_leg(db, shift, gained)
  if cover.can_work_leg(db, shift, gained) { cover.stays_whole(db, shift, gained) }
  prove every minute: Minute {
    if relay.is_offered(gained, spare) and gained.span.has(minute) {
      relay.has_minute(spare, helper_id, minute)
    }
  }
}

// New legs for one shift only need checking in the minutes that they add.
pub proof fn adding_free_minutes_is_sound(before: State, after: State, id: Text) {
  spec given = state.approved_legs_of(before.shifts.row(id))
  spec moved = state.approved_legs_of(after.shifts.row(id))

  require after.shifts.differs_only_at(before.shifts, id)
  require adds_only_free_minutes(before, given, moved)

  claim if before.has_no_clash_at(id) { after.has_no_clash_at(id) }

  prove every other_id: Text {
    every a in moved {
      every b in state.approved_legs_of(before.shifts.row(other_id)) {
        id == other_id or not before.has_no_clash_at(id) or not a.clashes_with(b)
      }
    }
  } by {
    if a.clashes_with(b) {
      minute = max(a.span.start, b.span.start)
      prove relay.has_minute(moved, a.helper_id, minute) and before.is_busy(a.helper_id, minute)
      prove relay.has_minute(given, a.helper_id, minute)
    }
  }
}
