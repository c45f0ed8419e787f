// What's always true of the board as a whole. rules.stet proves that every change keeps it so.
part of state

pub spec fn State.offers_for(self, id: Text) -> [Piece] { offers_of(@shifts.row(id)) }

// Whether someone has to work at this minute, on an open shift of their own or in an approved
// relay.
pub spec fn State.is_busy(self, person_id: Str, minute: Minute) -> Bool {
  any id: Text {
    @shifts.row(id) is some(shift) and match shift.status {
      :open => shift.owner_id == person_id and shift.span.start <= minute < shift.span.end
      :covered(approval) => relay.has_minute(approval.legs, person_id, minute)
      :canceled => false
    }
  }
}

spec fn State.has_only_valid_relays(self) -> Bool {
  every id: Text { has_valid_relay(@shifts.row(id)) }
}

spec fn State.has_only_joined_offers(self) -> Bool {
  every id: Text { relay.are_apart(@offers_for(id)) }
}

spec fn State.has_no_double_booking(self) -> Bool {
  every id: Text { @has_no_clash_at(id) }
}

spec fn State.has_no_clash_at(self, id: Text) -> Bool {
  every other_id: Text {
    id == other_id
      or have_no_clash(approved_legs_of(@shifts.row(id)), approved_legs_of(@shifts.row(other_id)))
  }
}

// Whether each minute that has begun has the same people down to work it, on the same shifts.
spec fn keeps_the_past(before: State, after: State, now: Minute) -> Bool {
  every id: Text, person_id: Text, minute: Minute {
    minute > now or before.is_due(id, person_id, minute) == after.is_due(id, person_id, minute)
  }
}

spec fn State.is_due(self, id: Text, person_id: Text, minute: Minute) -> Bool {
  @shifts.row(id) is some(shift) and relay.has_minute(shift.duties(), person_id, minute)
}

// Whether the row with this id has changed in a way that can't break an invariant.
pub spec fn stays_sound(before: State, after: State, id: Text) -> Bool {
  (was, now) = (before.shifts.row(id), after.shifts.row(id))
  source = source_of(before, was, now)
  (has_valid_relay(now) or not has_valid_relay(source))
    and adds_no_cover(source, now)
    and (relay.are_apart(offers_of(now)) or not relay.are_apart(offers_of(source)))
}

// Whether a part of an open shift can't break an invariant, and has nobody who's due elsewhere.
pub spec fn is_soundly_covered(after: State, id: Text, whole: Shift) -> Bool {
  part = after.shifts.row(id) else return false
  has_valid_relay(part)
    and (relay.are_apart(part.offers) or not relay.are_apart(whole.offers))
    and after.has_no_clash_at(id)
    and every other_id: Text {
      every leg in part.approved_legs() {
        not (after.shifts.row(other_id) is some(other) and keeps_owner_from(other, leg))
      }
    }
}

pub proof fn new_state_is_valid() {
  claim State {}.has_only_valid_relays() and State {}.has_no_double_booking()
  claim State {}.has_only_joined_offers()
}

// Whether the shift with this key is one of the parts that this change has made of that with `id`.
pub spec fn is_made_from(before: State, after: State, key: Text, id: Text) -> Bool {
  after.shifts.row(key) is some(part)
    and (key == id or (before.shifts.row(key) is none and part.cut_from == id))
}

// What `is_shared_out` tests, minute by minute.
pub spec fn has_each_minute_once(before: State, after: State, id: Text) -> Bool {
  opaque

  whole = before.shifts.row(id) else return false
  after.shifts.row(id) is not none
    and (every minute: Minute {
      if whole.span.start <= minute < whole.span.end {
        any key: Text {
          is_made_from(before, after, key, id) and after.has_minute(key, minute)
        }
      }
    })
    and (every a: Text, b: Text {
      if a != b and is_made_from(before, after, a, id) and is_made_from(before, after, b, id) {
        after.are_at_other_times(a, b)
      }
    })
    and any key: Text {
      is_made_from(before, after, key, id) and after.shifts.row(key)?.status == Status.open
    }
}

pub spec fn State.has_minute(self, id: Text, minute: Minute) -> Bool {
  @shifts.row(id) is some(shift) and shift.span.start <= minute < shift.span.end
}

pub spec fn State.are_at_other_times(self, id: Text, other_id: Text) -> Bool {
  (some(a), some(b)) = (@shifts.row(id), @shifts.row(other_id)) else return true
  a.span.end <= b.span.start or b.span.end <= a.span.start
}

pub spec fn is_in_true_split(before: State, after: State, id: Text, now: Minute) -> Bool {
  is_true_part(before, after, id, now)
    and (before.shifts.row(id) is none or has_each_minute_once(before, after, id))
}

pub spec fn has_only_true_splits(before: State, after: State, now: Minute) -> Bool {
  every id: Text {
    not becomes_part(before.shifts.row(id), after.shifts.row(id))
      or is_in_true_split(before, after, id, now)
  }
}

// A part's legs needn't be checked if it had them as a whole, since no two parts share a minute.
proof fn checking_new_legs_is_enough(before: State, after: State, now: Minute) {
  spec are_new_legs_free = every id: Text {
    (was, row) = (before.shifts.row(id), after.shifts.row(id))
    adds_no_cover(source_of(before, was, row), row) or after.has_no_clash_at(id)
  }

  claim if before.has_no_double_booking()
      and are_new_legs_free
      and has_only_true_splits(before, after, now) {
    after.has_no_double_booking()
  }
}

// Whether nobody has gained a minute in which they had somewhere to be.
pub spec fn State.adds_only_free_minutes(self, given: [Piece], moved: [Piece]) -> Bool {
  every person_id: Text, minute: Minute {
    if relay.has_minute(moved, person_id, minute)
        and not relay.has_minute(given, person_id, minute) {
      not @is_busy(person_id, minute)
    }
  }
}

// New legs for one shift only need checking in the minutes that they add.
pub proof fn adding_free_minutes_is_sound(before: State, after: State, id: Text) {
  spec given = approved_legs_of(before.shifts.row(id))
  spec moved = approved_legs_of(after.shifts.row(id))

  require after.shifts.differs_only_at(before.shifts, id)
  require before.adds_only_free_minutes(given, moved)

  claim if before.has_no_clash_at(id) { after.has_no_clash_at(id) }

  prove every other_id: Text {
    every a in moved {
      every b in approved_legs_of(before.shifts.row(other_id)) {
        id == other_id or not before.has_no_clash_at(id) or not a.clashes_with(b)
      }
    }
  } by {
    if a.clashes_with(b) {
      minute = max(a.span.start, b.span.start)
      prove relay.has_minute(moved, a.helper_id, minute) and before.is_busy(a.helper_id, minute)
      prove relay.has_minute(given, a.helper_id, minute)
    }
  }
}

spec fn have_no_clash(legs: [Piece], other_legs: [Piece]) -> Bool {
  every a in legs {
    every b in other_legs {
      a.helper_id != b.helper_id or a.span.end <= b.span.start or b.span.end <= a.span.start
    }
  }
}
