// What rules.stet requires of a split. To these rules, a cut is one too. The first part keeps the
// shift's row, and each of the others is a new row that names it.
part of state

// Whether this change to a row is made as one part of a split.
fn is_split(was: Shift?, now: Shift?) -> Bool {
  is_new_part(was, now) or (now?.rest_id is not none and was?.span != now?.span)
}

fn is_new_part(was: Shift?, now: Shift?) -> Bool { was is none and now?.cut_from is not none }

// The row that this one was made from.
pub fn source_of(before: State, was: Shift?, now: Shift?) -> Shift? {
  if was is none and now?.cut_from is some(whole_id) { before.shifts.get(whole_id) } else { was }
}

fn is_in_true_split(before: State, after: State, id: Text, now: Minute) -> Bool {
  part = after.shifts.get(id) else return false
  if before.shifts.get(id) is some(whole) {
    rest_id = part.rest_id else return false
    return is_first_part(whole, part, now)
      and not before.shifts.has(rest_id)
      and after.shifts.get(rest_id)?.cut_from == id
      and is_shared_out(before, after, id)
  }

  whole_id = part.cut_from else return false
  whole = before.shifts.get(whole_id) else return false
  is_split(whole, after.shifts.get(whole_id))
    and is_later_part(whole, part, now)
    and (not before.reasons.has(whole_id) or after.reasons.get(id) == before.reasons.get(whole_id))
}

fn is_first_part(whole: Shift, part: Shift, now: Minute) -> Bool {
  is_part_of(whole, part, now)
    and part.span.start == whole.span.start
    and part.cut_from == whole.cut_from
    and (part.status is :open or part.offers == relay.within(part.span, whole.offers))
}

fn is_later_part(whole: Shift, part: Shift, now: Minute) -> Bool {
  is_part_of(whole, part, now) and now < part.span.start and part.rest_id is none
}

fn is_part_of(whole: Shift, part: Shift, now: Minute) -> Bool {
  whole.span.contains(part.span)
    and is_same_work(whole, part)
    and part.offers.all(offer => relay.is_offered(offer, whole.offers))
    and match (whole.status, part.status) {
      (:open, :open) | (:open, :covered(_)) => now < whole.span.start
      (:covered(given), :covered(kept)) => kept
        == Approval { ..given, legs: relay.within(part.span, given.legs) }
      (:covered(given), :open) => {
        is_rest = whole.has_started(now) and part.span.end == whole.span.end
        now < part.span.start and (is_rest or given.legs.any(leg => leg.span == part.span))
      }
      else => false
    }
}

// Whether each minute that the shift had is in exactly one of its parts, and one of those is open.
fn is_shared_out(before: State, after: State, id: Text) -> Bool {
  (some(whole), some(first)) = (before.shifts.get(id), after.shifts.get(id)) else return false
  var parts = after.shifts_cut_from(id).filter(((key, _)) => not before.shifts.has(key))
  parts.push((id, first))
  whole.span.without(parts.map(((_, part)) => part.span)).is_empty()
    and parts.all(a => parts.all(b => not a.1.span.overlaps(b.1.span) or a.0 == b.0))
    and parts.any(((_, part)) => part.status is :open)
}

fn is_copied_reason(before: State, after: State, id: Text) -> Bool {
  whole_id = after.shifts.get(id)?.cut_from else return false
  not before.shifts.has(id) and after.reasons.get(id) == before.reasons.get(whole_id)
}
