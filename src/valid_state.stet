// What's always true of the board as a whole. rules.stet proves that every change keeps it so.
part of state

pub spec fn State.offers_for(self, id: Text) -> [Piece] { offers_of(@shifts.row(id)) }

// Whether someone has to work at this minute, on an open shift of their own or in an approved
// relay.
pub spec fn State.is_busy(self, person_id: Str, minute: Minute) -> Bool {
  any id: Text {
    @shifts.row(id) is some(shift) and match shift.status {
      :open => shift.owner_id == person_id and shift.span.start <= minute < shift.span.end
      :covered(approval) => relay.has_minute(approval.legs, person_id, minute)
      :canceled => false
    }
  }
}

// Whether this shift is still to come, and has an offer from the helper. Without one, a valid relay
// has no leg for them either.
pub spec fn State.counts_on(self, helper_id: Str, id: Text, now: Minute) -> Bool {
  @shifts.row(id) is some(shift)
    and now < shift.span.start
    and shift.status is not :canceled
    and shift.offers.any(offer => offer.helper_id == helper_id)
}

pub spec fn State.has_no_plans_for(self, helper_id: Str, now: Minute) -> Bool {
  every id: Text { not @counts_on(helper_id, id, now) }
}

spec fn State.has_only_valid_relays(self) -> Bool {
  every id: Text { has_valid_relay(@shifts.row(id)) }
}

spec fn State.has_only_joined_offers(self) -> Bool {
  every id: Text { relay.are_apart(@offers_for(id)) }
}

spec fn State.has_no_double_booking(self) -> Bool {
  every id: Text { @has_no_clash_at(id) }
}

spec fn State.has_no_clash_at(self, id: Text) -> Bool {
  every other_id: Text {
    id == other_id or have_no_clash(legs_of(@shifts.row(id)), legs_of(@shifts.row(other_id)))
  }
}

pub proof fn new_state_is_valid() {
  claim State {}.has_only_valid_relays() and State {}.has_no_double_booking()
  claim State {}.has_only_joined_offers()
}

proof fn checking_new_legs_is_enough(before: State, after: State) {
  spec are_new_legs_free = every id: Text {
    adds_no_cover(before.shifts.row(id), after.shifts.row(id)) or after.has_no_clash_at(id)
  }

  claim if before.has_no_double_booking() and are_new_legs_free { after.has_no_double_booking() }
}

spec fn have_no_clash(legs: [Piece], other_legs: [Piece]) -> Bool {
  every a in legs {
    every b in other_legs {
      a.helper_id != b.helper_id or a.span.end <= b.span.start or b.span.end <= a.span.start
    }
  }
}
