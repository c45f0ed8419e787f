// What's always true of the board as a whole. rules.stet proves that every change keeps it so.
part of state

spec fn State.has_only_valid_relays(self) -> Bool {
  every id: Text { has_valid_relay(@shifts.row(id)) }
}

spec fn State.has_only_joined_offers(self) -> Bool {
  every id: Text { relay.are_apart(@offers_for(id)) }
}

spec fn State.has_no_double_booking(self) -> Bool {
  every id: Text { @has_no_clash_at(id) }
}

pub spec fn State.has_no_clash_at(self, id: Text) -> Bool {
  every other_id: Text {
    id == other_id
      or have_no_clash(approved_legs_of(@shifts.row(id)), approved_legs_of(@shifts.row(other_id)))
  }
}

spec fn have_no_clash(legs: [Piece], other_legs: [Piece]) -> Bool {
  every a in legs {
    every b in other_legs {
      a.helper_id != b.helper_id or a.span.end <= b.span.start or b.span.end <= a.span.start
    }
  }
}

// Whether each minute that has begun has the same people down to work it, on the same shifts.
spec fn keeps_the_past(before: State, after: State, now: Minute) -> Bool {
  every id: Text, person_id: Text, minute: Minute {
    minute > now or before.is_due(id, person_id, minute) == after.is_due(id, person_id, minute)
  }
}

spec fn State.is_due(self, id: Text, person_id: Text, minute: Minute) -> Bool {
  @shifts.row(id) is some(shift) and relay.has_minute(shift.duties(), person_id, minute)
}

pub proof fn new_state_is_valid() {
  claim State {}.has_only_valid_relays() and State {}.has_no_double_booking()
  claim State {}.has_only_joined_offers()
}

// ## How claims read the board

pub spec fn State.offers_for(self, id: Text) -> [Piece] { offers_of(@shifts.row(id)) }

// Whether someone has to work at this minute, on an open shift of their own or in an approved
// relay.
pub spec fn State.is_busy(self, person_id: Str, minute: Minute) -> Bool {
  any id: Text {
    @shifts.row(id) is some(shift) and match shift.status {
      :open => shift.owner_id == person_id and shift.span.start <= minute < shift.span.end
      :covered(approval) => relay.has_minute(approval.legs, person_id, minute)
      :canceled => false
    }
  }
}
