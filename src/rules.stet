// The rules that run after every change, whichever mutation, job or sign-up made it. If one is
// broken, nothing is saved.
part of state

pub State is saved_state.Stored {
  keeps_members = true
  keeps_jobs = true
  staff_role = Role.manager.rank()  // The lowest rank for an export that takes `Staff`.

  fn rules(before: State, after: State, edit tx: saved_state.Tx) {
    State { names, shifts, reasons, subscribers, zone } = after
    is_manager = roles.is_manager(tx.role)

    only_own_name = names.all_changes(before.names, (member_id, _, _) => member_id == tx.user_id)
    tx.guard_rule("only a manager can set someone else's name", only_own_name or is_manager)

    tx.guard_rule("only a manager sets the time zone", zone == before.zone or is_manager)

    only_own_reasons = reasons.all_old_rows(before.reasons, row => row.owner == tx.user_id)
      and reasons.all_new_values(before.reasons, row => row.owner, id => id == tx.user_id)
    tx.guard_rule("only its owner writes a reason", only_own_reasons)

    only_own_alerts = subscribers.all_changes(before.subscribers, (id, _, _) => id == tx.user_id)
    tx.guard_rule("nobody switches someone else's emails", only_own_alerts)

    is_untouched = shifts.all_changes(before.shifts, (_, _, _) => false)
    tx.guard_rule("only the team can change the board", roles.is_on_team(tx.role) or is_untouched)

    is_owner = shifts.all_new_values(before.shifts, shift => shift.owner_id, id => id == tx.user_id)
    tx.guard_rule("nobody posts a shift in someone else's name", is_owner)

    is_fixed = shifts.all_changes(before.shifts, (_, was, now) => keeps_owner_and_hours(was, now))
    tx.guard_rule("a shift's owner and hours never change", is_fixed)

    is_in_time = shifts.all_changes(before.shifts, (_, _, now) => {
      now is some(shift) and minute_of(tx.now) < shift.span.start
    })

    tx.guard_rule("a shift doesn't change once it has started", is_in_time)

    only_own_offers = shifts.all_changes(before.shifts, (_, was, now) => {
      adds_only_own(tx.user_id, offers_of(was), offers_of(now))
        and (is_manager or adds_only_own(tx.user_id, offers_of(now), offers_of(was)))
    })

    tx.guard_rule("an offer is its helper's, though a manager may remove it", only_own_offers)

    keeps_approvals =
      shifts.all_changes(before.shifts, (_, was, now) => legs_of(was) == legs_of(now))
    tx.guard_rule("only a manager changes who covers a shift", keeps_approvals or is_manager)

    only_own_status = shifts.all_changes(before.shifts, (_, was, now) => {
      was?.status == now?.status or now?.owner_id == tx.user_id
    })

    tx.guard_rule("only its owner or a manager takes a shift down", only_own_status or is_manager)
  }

  // A new release also tests these on all the rows that it starts with, as if each were new.
  fn invariants(before: State, after: State, edit checks: saved_state.Checks) {
    are_whole = after.shifts.all_changes(before.shifts, (_, was, now) => {
      has_valid_relay(now) or not has_valid_relay(was)
    })

    checks.guard_rule("an approved relay covers each minute once, within its offers", are_whole)

    are_apart = after.shifts.all_changes(before.shifts, (id, was, now) => {
      shift = now else return true
      legs_of(was) == legs_of(now) or not after.double_books(id, shift)
    })

    checks.guard_rule("nobody covers two shifts at the same time", are_apart)
  }
}

fn has_valid_relay(row: Shift?) -> Bool {
  shift = row else return true
  :covered(approval) = shift.status else return true
  relay.is_valid(shift.span, shift.offers, approval.legs)
}

fn State.double_books(self, id: Str, shift: Shift) -> Bool {
  @shifts_during(shift.span).any(((other_id, other)) => {
    other_id != id
      and shift.approved_legs().any(leg => other.approved_legs().any(it => it.clashes_with(leg)))
  })
}

fn legs_of(shift: Shift?) -> List<Piece> { shift?.approved_legs() else [] }

fn keeps_owner_and_hours(was: Shift?, now: Shift?) -> Bool {
  posted = was else return true
  now is some(shift) and shift.owner_id == posted.owner_id and shift.span == posted.span
}

fn offers_of(shift: Shift?) -> List<Piece> { shift?.offers else [] }

fn adds_only_own(helper_id: Str, from: [Piece], to: [Piece]) -> Bool {
  to.all(offer => offer.helper_id == helper_id or from.has(offer))
}
