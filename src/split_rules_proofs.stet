// What a cut or a split has to show of its parts, and why the board is then still valid. None of
// this runs.
part of state

// Whether the shift with this key is one of the parts that this change has made of that with `id`.
pub spec fn is_made_from(before: State, after: State, key: Text, id: Text) -> Bool {
  after.shifts.row(key) is some(part)
    and (key == id or (before.shifts.row(key) is none and part.cut_from == id))
}

// What `is_shared_out` tests, minute by minute.
pub spec fn has_each_minute_once(before: State, after: State, id: Text) -> Bool {
  opaque

  whole = before.shifts.row(id) else return false
  after.shifts.row(id) is not none
    and (every minute: Minute {
      if whole.span.start <= minute < whole.span.end {
        any key: Text {
          is_made_from(before, after, key, id) and after.has_minute(key, minute)
        }
      }
    })
    and (every a: Text, b: Text {
      if a != b and is_made_from(before, after, a, id) and is_made_from(before, after, b, id) {
        after.are_at_other_times(a, b)
      }
    })
    and any key: Text {
      is_made_from(before, after, key, id) and after.shifts.row(key)?.status == Status.open
    }
}

pub spec fn State.has_minute(self, id: Text, minute: Minute) -> Bool {
  @shifts.row(id) is some(shift) and shift.span.start <= minute < shift.span.end
}

pub spec fn State.are_at_other_times(self, id: Text, other_id: Text) -> Bool {
  (some(a), some(b)) = (@shifts.row(id), @shifts.row(other_id)) else return true
  a.span.end <= b.span.start or b.span.end <= a.span.start
}

pub spec fn is_in_true_split(before: State, after: State, id: Text, now: Minute) -> Bool {
  is_true_part(before, after, id, now)
    and (before.shifts.row(id) is none or has_each_minute_once(before, after, id))
}

pub spec fn has_only_true_splits(before: State, after: State, now: Minute) -> Bool {
  every id: Text {
    not becomes_part(before.shifts.row(id), after.shifts.row(id))
      or is_in_true_split(before, after, id, now)
  }
}

// Whether the row with this id has changed in a way that can't break an invariant.
pub spec fn stays_sound(before: State, after: State, id: Text) -> Bool {
  (was, now) = (before.shifts.row(id), after.shifts.row(id))
  source = source_of(before, was, now)
  (has_valid_relay(now) or not has_valid_relay(source))
    and adds_no_cover(source, now)
    and (relay.are_apart(offers_of(now)) or not relay.are_apart(offers_of(source)))
}

// Whether a part of an open shift can't break an invariant, and has nobody who's due elsewhere.
pub spec fn is_soundly_covered(after: State, id: Text, whole: Shift) -> Bool {
  part = after.shifts.row(id) else return false
  has_valid_relay(part)
    and (relay.are_apart(part.offers) or not relay.are_apart(whole.offers))
    and after.has_no_clash_at(id)
    and every other_id: Text {
      every leg in part.approved_legs() {
        not (after.shifts.row(other_id) is some(other) and keeps_owner_from(other, leg))
      }
    }
}

// A part's legs needn't be checked if it had them as a whole, since no two parts share a minute.
proof fn checking_new_legs_is_enough(before: State, after: State, now: Minute) {
  spec are_new_legs_free = every id: Text {
    (was, row) = (before.shifts.row(id), after.shifts.row(id))
    adds_no_cover(source_of(before, was, row), row) or after.has_no_clash_at(id)
  }

  claim if before.has_no_double_booking()
      and are_new_legs_free
      and has_only_true_splits(before, after, now) {
    after.has_no_double_booking()
  }
}
