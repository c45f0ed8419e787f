// Finds who is due in two places: on an open shift of their own, and in cover that they've taken.
import ../share/relay { Piece, has_minute }
import ../share/spans { Minute }
import ./state { Shift, State }

// The stretches of this shift for which someone is also due on another. Each is whole, and those
// that have ended are left out.
pub fn on(db: State, shift: Shift, now: Minute) -> List<Piece> {
  claim every person_id: Text, minute: Minute {
    if now <= minute {
      has_minute(result, person_id, minute) == is_due_twice(db, shift, person_id, minute)
    }
  }

  claim every clash in result { now < clash.span.end }

  overlaps(shift.duties(), rival_duties(db, shift)).filter(clash => now < clash.span.end)
}

// A minute that's in several of the others is still given only once.
fn overlaps(duties: [Piece], others: [Piece]) -> List<Piece> {
  claim every person_id: Text, minute: Minute {
    has_minute(result, person_id, minute)
      == (has_minute(duties, person_id, minute) and has_minute(others, person_id, minute))
  }

  duties.flat_map(duty => {
    clear = duty.span.without(relay.hours_of(duty.helper_id, others))
    duty.span.without(clear).map(span => Piece { helper_id: duty.helper_id, span })
  })
}

fn rival_duties(db: State, shift: Shift) -> List<Piece> {
  claim every person_id: Text, minute: Minute {
    if has_minute(shift.duties(), person_id, minute) {
      has_minute(result, person_id, minute) == is_due_twice(db, shift, person_id, minute)
    }
  }

  rivals = if shift.status is :open {
    db.covered_during(shift.span)
  } else {
    db.shifts_during(shift.span).filter(((_, other)) => other.status is :open)
  }

  rivals.flat_map(((_, other)) => other.duties())
}

// Whether this shift is one of an open and a covered shift that both need the person at that
// minute.
spec fn is_due_twice(db: State, shift: Shift, person_id: Text, minute: Minute) -> Bool {
  any id: Text {
    db.shifts.row(id) is some(other)
      and (both_need(shift, other, person_id, minute) or both_need(other, shift, person_id, minute))
  }
}

spec fn both_need(open: Shift, covered: Shift, person_id: Text, minute: Minute) -> Bool {
  open.status is :open
    and open.owner_id == person_id
    and open.span.start <= minute < open.span.end
    and has_minute(covered.approved_legs(), person_id, minute)
}
