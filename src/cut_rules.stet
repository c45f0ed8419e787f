// What rules.stet requires of a cut. The two halves name each other, so no shift can be cut without
// a rest, or be given two.
part of state

// Whether this change to a row is made as one half of a cut.
fn is_cut(was: Shift?, now: Shift?) -> Bool {
  is_rest(was, now) or (now?.rest_id is not none and was?.span != now?.span)
}

fn is_rest(was: Shift?, now: Shift?) -> Bool { was is none and now?.cut_from is not none }

// The row that this one was made from.
fn source_of(before: State, was: Shift?, now: Shift?) -> Shift? {
  if was is none and now?.cut_from is some(whole_id) { before.shifts.get(whole_id) } else { was }
}

fn is_half_of_true_cut(before: State, after: State, id: Text, now: Minute) -> Bool {
  half = after.shifts.get(id) else return false
  if before.shifts.has(id) {
    half.rest_id is some(rest_id) and is_true_cut(before, after, id, rest_id, now)
  } else {
    half.cut_from is some(whole_id) and is_true_cut(before, after, whole_id, id, now)
  }
}

fn is_true_cut(before: State, after: State, id: Text, rest_id: Text, now: Minute) -> Bool {
  whole = before.shifts.get(id) else return false
  early = after.shifts.get(id) else return false
  rest = after.shifts.get(rest_id) else return false
  not before.shifts.has(rest_id)
    and early.rest_id == rest_id
    and rest.cut_from == id
    and whole.span.start <= now < rest.span.start
    and are_halves(whole, early, rest)
    and (not before.reasons.has(id) or after.reasons.get(rest_id) == before.reasons.get(id))
}

pub fn are_halves(whole: Shift, early: Shift, rest: Shift) -> Bool {
  (:covered(given), :covered(kept)) = (whole.status, early.status) else return false
  early.span.start == whole.span.start
    and early.span.end == rest.span.start
    and rest.span.end == whole.span.end
    and is_same_work(whole, early)
    and is_same_work(whole, rest)
    and early.cut_from == whole.cut_from
    and rest.rest_id is none
    and kept == Approval { ..given, legs: relay.within(early.span, given.legs) }
    and early.offers == relay.within(early.span, whole.offers)
    and rest.status is :open
    and rest.offers.all(offer => relay.is_offered(offer, whole.offers))
}

fn is_copied_reason(before: State, after: State, id: Text) -> Bool {
  whole_id = after.shifts.get(id)?.cut_from else return false
  not before.shifts.has(id) and after.reasons.get(id) == before.reasons.get(whole_id)
}
