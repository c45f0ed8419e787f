// What `drop_helper` does, and has done so far as it goes through the board. None of this runs.
part of leavers

pub spec fn has_no_plans_for(db: State, helper_id: Str, now: Minute) -> Bool {
  every id: Text { not counts_on(db, helper_id, id, now) }
}

// Whether this shift is still to come and has an offer from the helper, without which a valid relay
// has no leg for them either, or is under way and has a leg of theirs that hasn't begun.
spec fn counts_on(db: State, helper_id: Str, id: Text, now: Minute) -> Bool {
  db.shifts.row(id) is some(shift)
    and if now < shift.span.start {
      shift.status is not :canceled and shift.offers.any(offer => offer.helper_id == helper_id)
    } else {
      shift.approved_legs().any(leg => leg.helper_id == helper_id and now < leg.span.start)
    }
}

// This is what the proofs of the store's rules need to know of it.
pub spec fn only_drops(before: State, after: State, helper_id: Str, now: Minute) -> Bool {
  after.zone == before.zone
    and identical(after.names, before.names)
    and identical(after.subscribers, before.subscribers)
    and (every id: Text { state.stays_sound(before, after, id) })
    and state.has_only_true_splits(before, after, now)
    and (every id: Text { is_at_most_dropped(before, after, id, helper_id, now) })
    and any leaver_ids: List<Text> { is_all_settled(before, after, helper_id, leaver_ids, now) }
}

// Whether the only edit to this row, if any, took the helper out of a shift that hasn't started.
spec fn is_at_most_dropped(
  before: State,
  after: State,
  id: Text,
  helper_id: Str,
  now: Minute,
) -> Bool {
  (was, row) = (before.shifts.row(id), after.shifts.row(id))
  row == was
    or state.becomes_part(was, row)
    or (was is some(shift)
      and not shift.has_started(now)
      and row == shift.without_helper(helper_id))
}

spec fn is_all_settled(
  before: State,
  after: State,
  helper_id: Str,
  leaver_ids: [Text],
  now: Minute,
) -> Bool {
  every id: Text {
    is_untouched(before, after, id) or is_settled(before, after, id, helper_id, leaver_ids, now)
  }
}

spec fn is_partly_dropped(
  before: State,
  after: State,
  helper_id: Str,
  leaver_ids: [Text],
  now: Minute,
) -> Bool {
  every id: Text {
    is_untouched(before, after, id)
      or (is_settled(before, after, id, helper_id, leaver_ids, now)
        and not counts_on(after, helper_id, id, now))
  }
}

spec fn has_leg_from(shift: Shift, helper_id: Str, minute: Minute) -> Bool {
  any leg in shift.approved_legs() { leg.helper_id == helper_id and leg.span.start == minute }
}

spec fn is_untouched(before: State, after: State, id: Text) -> Bool {
  after.shifts.row(id) == before.shifts.row(id) and after.reasons.row(id) == before.reasons.row(id)
}

// Whether this shift has lost the helper's offers, or is one half of a cut that left them out.
spec fn is_settled(
  before: State,
  after: State,
  id: Text,
  helper_id: Str,
  leaver_ids: [Text],
  now: Minute,
) -> Bool {
  shift = after.shifts.row(id) else return false
  was = before.shifts.row(id) else return shift.cut_from is some(whole_id)
    and is_cut_out(before, after, whole_id, id, helper_id, leaver_ids, now)
  if after.reasons.row(id) != before.reasons.row(id) { return false }
  if not was.has_started(now) { return shift == was.without_helper(helper_id) }
  shift.rest_id is some(rest_id)
    and is_cut_out(before, after, id, rest_id, helper_id, leaver_ids, now)
}

spec fn is_cut_out(
  before: State,
  after: State,
  id: Text,
  rest_id: Text,
  helper_id: Str,
  leaver_ids: [Text],
  now: Minute,
) -> Bool {
  whole = before.shifts.row(id) else return false
  early = after.shifts.row(id) else return false
  rest = after.shifts.row(rest_id) else return false
  before.shifts.row(rest_id) is none
    and splits.copies_reason(before, after, id, rest_id)
    and early.rest_id == rest_id
    and rest.cut_from == id
    and whole.span.start <= now < rest.span.start
    and has_leg_from(whole, helper_id, rest.span.start)
    and cuts.are_cut_at(rest.span.start, whole, early, rest, leaver_ids)
}

proof fn cutting_settles(
  before: State,
  so_far: State,
  after: State,
  id: Text,
  rest_id: Text,
  at: Minute,
  helper_id: Text,
  leaver_ids: [Text],
  now: Minute,
) {
  require is_partly_dropped(before, so_far, helper_id, leaver_ids, now)
    and leaver_ids.has(helper_id)
  require so_far.shifts.row(id) is some(shift)
    and shift.has_started(now)
    and next_leg_start(shift, helper_id, now) == at
  require cuts.has_cut(so_far, after, id, rest_id, at, leaver_ids)
  claim is_partly_dropped(before, after, helper_id, leaver_ids, now)
  claim every key: Text {
    if counts_on(after, helper_id, key, now) {
      key != id and counts_on(so_far, helper_id, key, now)
    }
  }

  whole = so_far.shifts.row(id) else return
  early = after.shifts.row(id) else return
  rest = after.shifts.row(rest_id) else return
  prove counts_on(so_far, helper_id, id, now)
  prove is_untouched(before, so_far, id) and is_untouched(before, so_far, rest_id)
  prove is_cut_out(before, after, id, rest_id, helper_id, leaver_ids, now)
  keeps_no_later_leg(at, whole, early, rest, leaver_ids)
  prove not counts_on(after, helper_id, id, now)
  prove not counts_on(after, helper_id, rest_id, now)
  prove every key: Text {
    if is_settled(before, so_far, key, helper_id, leaver_ids, now)
        and not is_untouched(before, so_far, key) {
      is_settled(before, after, key, helper_id, leaver_ids, now)
    }
  }
}

proof fn removing_settles(
  before: State,
  so_far: State,
  after: State,
  id: Text,
  helper_id: Text,
  leaver_ids: [Text],
  now: Minute,
) {
  require is_partly_dropped(before, so_far, helper_id, leaver_ids, now)
  require counts_on(so_far, helper_id, id, now)
  require so_far.shifts.row(id) is some(shift)
    and not shift.has_started(now)
    and after.shifts.row(id) == shift.without_helper(helper_id)
  require after.shifts.differs_only_at(so_far.shifts, id)
    and identical(after.reasons, so_far.reasons)
  claim is_partly_dropped(before, after, helper_id, leaver_ids, now)
  claim every key: Text {
    if counts_on(after, helper_id, key, now) {
      key != id and counts_on(so_far, helper_id, key, now)
    }
  }

  prove is_untouched(before, so_far, id)
  prove not counts_on(after, helper_id, id, now)
  prove every key: Text { key == id or after.shifts.row(key) == so_far.shifts.row(key) }
}

proof fn is_sound_so_far(
  before: State,
  after: State,
  helper_id: Text,
  leaver_ids: [Text],
  now: Minute,
) {
  require is_partly_dropped(before, after, helper_id, leaver_ids, now)
  claim is_all_settled(before, after, helper_id, leaver_ids, now)
  claim every id: Text { is_at_most_dropped(before, after, id, helper_id, now) }
  claim every id: Text { state.stays_sound(before, after, id) }
  claim state.has_only_true_splits(before, after, now)

  prove every id: Text {
    if state.becomes_part(before.shifts.row(id), after.shifts.row(id)) {
      state.is_in_true_split(before, after, id, now)
    }
  } by {
    cutting_is_true(before, after, id, helper_id, leaver_ids, now)
  }

  prove every id: Text { state.stays_sound(before, after, id) } by {
    settling_is_sound(before, after, id, helper_id, leaver_ids, now)
  }
}

proof fn cutting_is_true(
  before: State,
  after: State,
  id: Text,
  helper_id: Text,
  leaver_ids: [Text],
  now: Minute,
) {
  require is_all_settled(before, after, helper_id, leaver_ids, now)
  require state.becomes_part(before.shifts.row(id), after.shifts.row(id))
  claim state.is_in_true_split(before, after, id, now)

  half = after.shifts.row(id) else return
  is_rest = before.shifts.row(id) is none
  whole_id = (if is_rest { half.cut_from } else { some(id) }) else return
  rest_id = (if is_rest { some(id) } else { half.rest_id }) else return
  prove is_cut_out(before, after, whole_id, rest_id, helper_id, leaver_ids, now)
  prove every key: Text {
    state.is_made_from(before, after, key, whole_id) == (key == whole_id or key == rest_id)
  }

  at = after.shifts.row(rest_id)?.span.start else return
  cuts.is_a_true_split(before, after, whole_id, rest_id, at, leaver_ids, now)
}

proof fn keeps_no_later_leg(
  at: Minute,
  whole: Shift,
  early: Shift,
  rest: Shift,
  leaver_ids: [Text],
) {
  require cuts.are_cut_at(at, whole, early, rest, leaver_ids)
  claim early.span.start == whole.span.start
  claim every leg in early.approved_legs() {
    leg.span.start < at and has_leg_from(whole, leg.helper_id, leg.span.start)
  }
}

proof fn settling_is_sound(
  before: State,
  after: State,
  id: Text,
  helper_id: Str,
  leaver_ids: [Text],
  now: Minute,
) {
  require is_untouched(before, after, id)
    or is_settled(before, after, id, helper_id, leaver_ids, now)
  claim state.stays_sound(before, after, id)
}
