// The rules that run after every change, whichever mutation, job or sign-up made it. If one is
// broken, nothing is saved.
part of state

pub State is saved_state.Stored {
  keeps_members = true
  keeps_jobs = true
  staff_role = Role.manager.rank()  // The lowest rank for an export that takes `Staff`.

  fn rules(before: State, after: State, edit tx: saved_state.Tx) {
    State { names, shifts, zone } = after
    is_manager = roles.is_manager(tx.role)

    only_own_name = names.all_changes(before.names, (member_id, _, _) => member_id == tx.user_id)
    tx.guard_rule("only a manager can set someone else's name", only_own_name or is_manager)

    tx.guard_rule("only a manager sets the time zone", zone == before.zone or is_manager)

    is_untouched = shifts.all_changes(before.shifts, (_, _, _) => false)
    tx.guard_rule("only the team can change the board", roles.is_on_team(tx.role) or is_untouched)

    is_owner = shifts.all_new_values(before.shifts, shift => shift.owner_id, id => id == tx.user_id)
    tx.guard_rule("nobody posts a shift in someone else's name", is_owner)

    is_fixed = shifts.all_changes(before.shifts, (_, was, now) => keeps_owner_and_hours(was, now))
    tx.guard_rule("a shift's owner and hours never change", is_fixed)

    is_in_time = shifts.all_changes(before.shifts, (_, _, now) => {
      now is some(shift) and minute_of(tx.now) < shift.span.start
    })

    tx.guard_rule("a shift doesn't change once it has started", is_in_time)

    only_own_offers = shifts.all_changes(before.shifts, (_, was, now) => {
      adds_only_own(tx.user_id, offers_of(was), offers_of(now))
        and adds_only_own(tx.user_id, offers_of(now), offers_of(was))
    })

    tx.guard_rule("only its helper makes or withdraws an offer", only_own_offers)
  }
}

fn keeps_owner_and_hours(was: Shift?, now: Shift?) -> Bool {
  posted = was else return true
  now is some(shift) and shift.owner_id == posted.owner_id and shift.span == posted.span
}

fn offers_of(shift: Shift?) -> List<Piece> { shift?.offers else [] }

fn adds_only_own(helper_id: Str, from: [Piece], to: [Piece]) -> Bool {
  to.all(offer => offer.helper_id == helper_id or from.has(offer))
}
