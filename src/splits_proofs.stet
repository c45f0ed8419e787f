// What a split comes to, and why the store's rules allow it. None of this runs.
part of splits

// Whether the parts are in order, and have each of the shift's minutes once, and no other.
pub spec fn divide(whole: Shift, parts: [Shift]) -> Bool {
  parts.size > 0
    and parts[0].span.start == whole.span.start
    and (every part in parts { whole.span.contains(part.span) })
    and (every j in 0..parts.size {
      every i in 0..j { parts[i].span.end <= parts[j].span.start }
    })
    and every minute: Minute {
      if whole.span.has(minute) {
        any part in parts { part.span.has(minute) }
      }
    }
}

// Whether the part is a run of the approval's legs or a gap between them, with its offers.
pub spec fn is_under(approval: Approval, whole: Shift, part: Shift) -> Bool {
  state.is_same_work(whole, part)
    and whole.span.contains(part.span)
    and part.offers == relay.within(part.span, whole.offers)
    and relay.is_unbroken(part.span.start, part.span.end, approval.legs)
    and if relay.is_anyones(approval.legs, part.span.start) {
      has_its_legs(approval, part)
    } else {
      part.status is :open
    }
}

// Whether the part is the leg, open and without its helper, or is still covered as it was.
pub spec fn is_around(
  leg: Piece,
  approval: Approval,
  whole: Shift,
  leaver_ids: [Text],
  part: Shift,
) -> Bool {
  offers = relay.within(part.span, whole.offers)
  state.is_same_work(whole, part)
    and whole.span.contains(part.span)
    and if part.span == leg.span {
      part.status is :open
        and part.offers
          == offers.filter(it => it.helper_id != leg.helper_id and not leaver_ids.has(it.helper_id))
    } else if part.span.start == whole.span.start {
      part.span.end == leg.span.start and has_its_legs(approval, part) and part.offers == offers
    } else {
      part.span.start == leg.span.end
        and has_its_legs(approval, part)
        and part.offers == offers.filter(it => {
          not leaver_ids.has(it.helper_id)
            or part.approved_legs().any(own => own.helper_id == it.helper_id)
        })
    }
}

spec fn has_its_legs(approval: Approval, part: Shift) -> Bool {
  part.status
    == Status.covered(Approval { ..approval, legs: relay.within(part.span, approval.legs) })
}

// Whether the later parts are new rows with these ids, and nothing else has changed but the first.
spec fn has_added(before: State, after: State, id: Text, parts: [Shift], ids: [Text]) -> Bool {
  0 < ids.size <= parts.size
    and ids[0] == id
    and after.zone == before.zone
    and identical(after.names, before.names)
    and identical(after.subscribers, before.subscribers)
    and after.reasons.row(id) == before.reasons.row(id)
    and (every i in 1..ids.size {
      before.shifts.row(ids[i]) is none
        and after.shifts.row(ids[i]) == Shift { ..parts[i], cut_from: id, rest_id: none }
        and copies_reason(before, after, id, ids[i])
    })
    and every key: Text {
      ids.has(key)
        or (after.shifts.row(key) == before.shifts.row(key)
          and after.reasons.row(key) == before.reasons.row(key))
    }
}

pub spec fn copies_reason(before: State, after: State, id: Text, part_id: Text) -> Bool {
  match before.reasons.row(id) {
    some(reason) => before.reasons.row(part_id) is none and after.reasons.row(part_id) == reason
    none => after.reasons.row(part_id) == before.reasons.row(part_id)
  }
}

pub spec fn has_saved(before: State, after: State, id: Text, parts: [Shift], ids: [Text]) -> Bool {
  ids.size == parts.size
    and has_added(before, after, id, parts, ids)
    and after.shifts.row(id)
      == if ids.size > 1 { Shift { ..parts[0], rest_id: ids[1] } } else { parts[0] }
}

// Whether every other shift and reason is as it was, and each new part has the shift's reason.
pub spec fn only_splits(before: State, after: State, id: Text) -> Bool {
  after.zone == before.zone
    and identical(after.names, before.names)
    and identical(after.subscribers, before.subscribers)
    and after.reasons.row(id) == before.reasons.row(id)
    and every key: Text {
      if state.is_made_from(before, after, key, id) {
        key == id or copies_reason(before, after, id, key)
      } else {
        after.shifts.row(key) == before.shifts.row(key)
          and after.reasons.row(key) == before.reasons.row(key)
      }
    }
}

spec fn is_saved_as(part: Shift, row: Shift?) -> Bool {
  row is some(saved) and saved == Shift { ..part, cut_from: saved.cut_from, rest_id: saved.rest_id }
}

// Saving parts that divide a shift, and are each allowed, makes a true split.
proof fn saving_is_true(
  before: State,
  after: State,
  id: Text,
  whole: Shift,
  parts: [Shift],
  ids: [Text],
  now: Minute,
) {
  require before.shifts.row(id) == whole and has_saved(before, after, id, parts, ids)
  require divide(whole, parts) and any part in parts { part.status is :open }
  require state.is_first_part(whole, parts[0], now)
  require every part in parts { state.is_part_of(whole, part, now) }
  claim only_splits(before, after, id) and state.has_each_minute_once(before, after, id)
  claim state.has_only_true_splits(before, after, now)
  claim every key: Text {
    if state.is_made_from(before, after, key, id) {
      any part in parts { is_saved_as(part, after.shifts.row(key)) }
    }
  }

  saves_each_once(before, after, id, whole, parts, ids)
  prove every i in 1..ids.size { parts[0].span.end <= parts[i].span.start }
  prove ids.size == 1 or (after.shifts.row(ids[1]) is not none and parts[0].span != whole.span)
  prove ids.size > 1 or parts[0].span.has(whole.span.end - 1)
  prove every i in 1..ids.size { state.is_in_true_split(before, after, ids[i], now) }
  prove ids.size == 1 or state.is_in_true_split(before, after, id, now)
  prove ids.size > 1 or not state.becomes_part(whole, after.shifts.row(id))
}

proof fn saves_each_once(
  before: State,
  after: State,
  id: Text,
  whole: Shift,
  parts: [Shift],
  ids: [Text],
) {
  require before.shifts.row(id) == whole and has_saved(before, after, id, parts, ids)
  require divide(whole, parts) and any part in parts { part.status is :open }
  claim every i in 0..ids.size { is_saved_as(parts[i], after.shifts.row(ids[i])) }
  claim every key: Text { state.is_made_from(before, after, key, id) == ids.has(key) }
  claim state.has_each_minute_once(before, after, id)

  prove every i in 0..ids.size { is_saved_as(parts[i], after.shifts.row(ids[i])) }
  prove every i in 0..ids.size { state.is_made_from(before, after, ids[i], id) }
  prove every key: Text { state.is_made_from(before, after, key, id) == ids.has(key) }
  prove every minute: Minute {
    if whole.span.has(minute) {
      any i in 0..ids.size { after.has_minute(ids[i], minute) }
    }
  }

  prove every j in 0..ids.size {
    every i in 0..j { after.are_at_other_times(ids[i], ids[j]) }
  }

  prove any i in 0..ids.size { after.shifts.row(ids[i])?.status == Status.open }
}

// Whether the shift has been split into the runs of this approval's legs, and the gaps.
pub spec fn has_approved(before: State, after: State, id: Text, approval: Approval) -> Bool {
  whole = before.shifts.row(id) else return false
  state.has_each_minute_once(before, after, id) and every key: Text {
    if state.is_made_from(before, after, key, id) and after.shifts.row(key) is some(part) {
      is_under(approval, whole, part)
    }
  }
}

pub proof fn approving_is_sound(
  before: State,
  after: State,
  id: Text,
  whole: Shift,
  approval: Approval,
  parts: [Shift],
  ids: [Text],
  now: Minute,
) {
  require before.shifts.row(id) == whole and whole.status is :open and now < whole.span.start
  require cover.may_be_proposed(before, whole, approval.legs)
  require not approval.legs.is_empty() and not relay.gaps(whole.span, approval.legs).is_empty()
  require divide(whole, parts) and parts[0].cut_from == whole.cut_from
  require every part in parts { is_under(approval, whole, part) }
  require has_saved(before, after, id, parts, ids)
  claim has_approved(before, after, id, approval) and only_splits(before, after, id)
  claim state.has_only_true_splits(before, after, now)
  claim state.becomes_part(whole, after.shifts.row(id))
  claim every key: Text {
    if state.is_made_from(before, after, key, id) { state.is_soundly_covered(after, key, whole) }
  }

  gap = relay.gaps(whole.span, approval.legs)[0]
  prove whole.span.has(gap.start) and not relay.is_anyones(approval.legs, gap.start)
  prove any part in parts { part.span.has(gap.start) and part.status is :open }
  taken = approval.legs[0].span.start
  prove whole.span.has(taken) and relay.is_anyones(approval.legs, taken)
  prove any part in parts { part.span.has(taken) and part.status is not :open }
  prove parts.size > 1 and parts[0].span.end <= parts[1].span.start
  saving_is_true(before, after, id, whole, parts, ids, now)
  prove has_approved(before, after, id, approval)
  prove every key: Text {
    if state.is_made_from(before, after, key, id) { state.is_soundly_covered(after, key, whole) }
  } by {
    covers_soundly(before, after, id, whole, approval, key)
  }
}

proof fn covers_soundly(
  before: State,
  after: State,
  id: Text,
  whole: Shift,
  approval: Approval,
  key: Text,
) {
  require before.shifts.row(id) == whole and cover.may_be_proposed(before, whole, approval.legs)
  require has_approved(before, after, id, approval) and only_splits(before, after, id)
  require state.is_made_from(before, after, key, id)
  claim state.is_soundly_covered(after, key, whole)

  part = after.shifts.row(key) else return
  prove is_under(approval, whole, part)
  if part.status is :open { return }
  relay.is_valid_where_filled(part.span, whole.offers, approval.legs)
  prove every leg in part.approved_legs() {
    every other_id: Text {
      if other_id != key and after.shifts.row(other_id) is some(other) {
        not other.has_duty_against(leg)
      }
    }
  } by {
    is_clear_of_others(before, after, id, whole, approval, key, leg)
  }
}

proof fn is_clear_of_others(
  before: State,
  after: State,
  id: Text,
  whole: Shift,
  approval: Approval,
  key: Text,
  leg: Piece,
) {
  require cover.may_be_proposed(before, whole, approval.legs)
    and relay.is_offered(leg, approval.legs)
  require state.has_each_minute_once(before, after, id) and only_splits(before, after, id)
  require state.is_made_from(before, after, key, id)
  require after.shifts.row(key) is some(part) and part.span.contains(leg.span)
  claim every other_id: Text {
    if other_id != key and after.shifts.row(other_id) is some(other) {
      not other.has_duty_against(leg)
    }
  }

  prove every minute: Minute {
    not leg.span.has(minute) or not before.is_busy(leg.helper_id, minute)
  }

  prove every other_id: Text {
    if other_id != key and after.shifts.row(other_id) is some(other) {
      not other.has_duty_against(leg)
    }
  } by {
    if after.shifts.row(other_id) is some(found)
        and found.duties().first_where(it => it.clashes_with(leg)) is some(duty) {
      minute = max(duty.span.start, leg.span.start)
      prove not state.is_made_from(before, after, other_id, id)
      prove before.is_busy(leg.helper_id, minute)
    }
  }
}

// Whether the shift has been split around the leg, which is now the shift with `open_id`.
pub spec fn has_reopened(
  before: State,
  after: State,
  id: Text,
  open_id: Text,
  leg: Piece,
  leaver_ids: [Text],
) -> Bool {
  whole = before.shifts.row(id) else return false
  approval = whole.approval() else return false
  state.has_each_minute_once(before, after, id)
    and state.is_made_from(before, after, open_id, id)
    and after.shifts.row(open_id)?.span == leg.span
    and every key: Text {
      if state.is_made_from(before, after, key, id) and after.shifts.row(key) is some(part) {
        is_around(leg, approval, whole, leaver_ids, part)
      }
    }
}

pub proof fn reopening_is_sound(
  before: State,
  after: State,
  id: Text,
  whole: Shift,
  approval: Approval,
  leg: Piece,
  leaver_ids: [Text],
  parts: [Shift],
  ids: [Text],
  now: Minute,
) {
  spec at = if leg.span.start == whole.span.start { 0 } else { 1 }

  require before.shifts.row(id) == whole and whole.approval() == approval
  require approval.legs.has(leg) and now < leg.span.start
  require divide(whole, parts) and parts[0].cut_from == whole.cut_from
  require parts.get(at)?.span == leg.span
  require every part in parts { is_around(leg, approval, whole, leaver_ids, part) }
  require has_saved(before, after, id, parts, ids)

  claim has_reopened(before, after, id, ids[at], leg, leaver_ids) and only_splits(before, after, id)
  claim state.has_only_true_splits(before, after, now)
  claim every key: Text { state.stays_sound(before, after, key) }

  prove parts[at].status is :open
  prove every part in parts {
    state.is_part_of(whole, part, now) and is_as_sound(whole, part)
  } by {
    keeps_part_sound(whole, approval, leg, leaver_ids, part, now)
  }

  saves_each_once(before, after, id, whole, parts, ids)
  saving_is_true(before, after, id, whole, parts, ids, now)
}

spec fn is_as_sound(whole: Shift, part: Shift) -> Bool {
  (state.has_valid_relay(part) or not state.has_valid_relay(whole))
    and (relay.are_apart(part.offers) or not relay.are_apart(whole.offers))
    and part.approved_legs().all(leg => relay.is_offered(leg, whole.approved_legs()))
}

proof fn keeps_part_sound(
  whole: Shift,
  approval: Approval,
  leg: Piece,
  leaver_ids: [Text],
  part: Shift,
  now: Minute,
) {
  require whole.approval() == approval and approval.legs.has(leg) and now < leg.span.start
  require is_around(leg, approval, whole, leaver_ids, part)
  claim state.is_part_of(whole, part, now) and is_as_sound(whole, part)

  relay.stays_valid_when_cut(whole.span, whole.offers, approval.legs, part.span)
}

pub proof fn keeps_other_minutes(
  before: State,
  after: State,
  id: Text,
  open_id: Text,
  leg: Piece,
  leaver_ids: [Text],
) {
  require has_reopened(before, after, id, open_id, leg, leaver_ids)
    and only_splits(before, after, id)
  claim every person_id: Text, minute: Minute {
    leg.span.has(minute) or after.is_busy(person_id, minute) == before.is_busy(person_id, minute)
  }

  whole = before.shifts.row(id) else return
  prove every key: Text, person_id: Text, minute: Minute {
    if state.is_made_from(before, after, key, id)
        and after.shifts.row(key) is some(part)
        and not leg.span.has(minute) {
      (part.status is :covered(_) or not part.span.has(minute))
        and relay.has_minute(part.approved_legs(), person_id, minute)
          == (part.span.has(minute) and relay.has_minute(whole.approved_legs(), person_id, minute))
    }
  }
}
