// What rules.stet requires of a split. To these rules, a cut is one too. The first part keeps the
// shift's row, and each of the others is a new row that names it.
part of state

// Whether this change makes the row one of the parts of a cut or a split.
pub fn becomes_part(was: Shift?, now: Shift?) -> Bool {
  is_new_part = was is none and now?.cut_from is not none
  is_new_part or (now?.rest_id is not none and was?.span != now?.span)
}

// The row that this one was made from.
pub fn source_of(before: State, was: Shift?, now: Shift?) -> Shift? {
  if was is none and now?.cut_from is some(whole_id) { before.shifts.get(whole_id) } else { was }
}

// This judges one row. `is_shared_out` judges them together.
fn is_true_part(before: State, after: State, id: Text, now: Minute) -> Bool {
  part = after.shifts.get(id) else return false
  if before.shifts.get(id) is some(whole) {
    rest_id = part.rest_id else return false
    return is_first_part(whole, part, now)
      and not before.shifts.has(rest_id)
      and after.shifts.get(rest_id)?.cut_from == id
  }

  whole_id = part.cut_from else return false
  whole = before.shifts.get(whole_id) else return false
  becomes_part(whole, after.shifts.get(whole_id))
    and is_later_part(whole, part, now)
    and (not before.reasons.has(whole_id) or after.reasons.get(id) == before.reasons.get(whole_id))
}

pub fn is_first_part(whole: Shift, part: Shift, now: Minute) -> Bool {
  is_part_of(whole, part, now)
    and part.span.start == whole.span.start
    and part.cut_from == whole.cut_from
    and (part.status is :open or part.offers == relay.within(part.span, whole.offers))
}

fn is_later_part(whole: Shift, part: Shift, now: Minute) -> Bool {
  is_part_of(whole, part, now) and now < part.span.start and part.rest_id is none
}

pub fn is_part_of(whole: Shift, part: Shift, now: Minute) -> Bool {
  whole.span.contains(part.span)
    and now < part.span.end
    and is_same_work(whole, part)
    and part.offers.all(offer => relay.is_offered(offer, whole.offers))
    and match (whole.status, part.status) {
      (:open, :open) | (:open, :covered(_)) => now < whole.span.start
      (:covered(given), :covered(kept)) => kept
        == Approval { ..given, legs: relay.within(part.span, given.legs) }
      (:covered(given), :open) => {
        is_rest = whole.has_started(now) and part.span.end == whole.span.end
        now < part.span.start and (is_rest or given.legs.any(leg => leg.span == part.span))
      }
      else => false
    }
}

// Whether each minute that the shift had is in exactly one of its parts, and one of those is open.
fn is_shared_out(before: State, after: State, id: Text) -> Bool {
  claim result == has_each_minute_once(before, after, id)

  whole = before.shifts.get(id) else return false
  if not after.shifts.has(id) { return false }
  parts = parts_made_from(before, after, id)
  if whole.span.without(parts.map(((_, part)) => part.span)).first() is some(lost) {
    prove whole.span.has(lost.start) and every found in parts { not found.1.span.has(lost.start) }
    return false
  }

  prove every minute: Minute {
    if whole.span.has(minute) {
      any found in parts { after.has_minute(found.0, minute) }
    }
  }

  parts.all(a => parts.all(b => not a.1.span.overlaps(b.1.span) or a.0 == b.0))
    and parts.any(((_, part)) => part.status is :open)
}

fn parts_made_from(before: State, after: State, id: Text) -> List<(Text, Shift)> {
  claim every found in result {
    after.shifts.row(found.0) == found.1 and is_made_from(before, after, found.0, id)
  }

  claim every key: Text {
    if after.shifts.row(key) is some(part) and is_made_from(before, after, key, id) {
      result.has((key, part))
    }
  }

  var parts = after.parts_taken_from(id).filter(((key, _)) => not before.shifts.has(key))
  if after.shifts.get(id) is some(first) { parts.push((id, first)) }
  parts
}

// `is_part_of` sees to it that a covered part of a covered shift has the approval that the shift
// had.
fn inherits_approval(before: State, was: Shift?, now: Shift?) -> Bool {
  becomes_part(was, now) and source_of(before, was, now)?.approval() is not none
}

fn is_copied_reason(before: State, after: State, id: Text) -> Bool {
  whole_id = after.shifts.get(id)?.cut_from else return false
  not before.shifts.has(id) and after.reasons.get(id) == before.reasons.get(whole_id)
}
