// The rules that run after every change, whichever mutation, job or sign-up made it. If one is
// broken, nothing is saved.
part of state

pub State is saved_state.Stored {
  keeps_members = true
  keeps_jobs = true
  staff_role = Role.manager.rank()  // The lowest rank for an export that takes `Staff`.

  fn add_to_change(before: State, edit after: State, edit tx: saved_state.Tx) {
    knock_on.tell(before, after, edit tx)
  }

  fn rules(before: State, after: State, edit tx: saved_state.Tx) {
    // A new table won't compile until it's listed here, which is the time to give it a rule.
    State { names: _, shifts: _, reasons: _, subscribers: _, zone: _ } = after
    guard_splits(before, after, edit tx)
    guard_edits(before, after, edit tx)
    guard_approvals(before, after, edit tx)
    guard_authors(before, after, edit tx)
    guard_settings(before, after, edit tx)

    // The tests that break a rule on purpose skip this.
    if not tx.skips_proof {
      minute = minute_of(tx.now)
      proved require keeps_the_past(before, after, minute)
      proof checking_new_legs_is_enough(before, after, minute)
      proved require if before.has_only_valid_relays() { after.has_only_valid_relays() }
      proved require if before.has_no_double_booking() { after.has_no_double_booking() }
      proved require if before.has_only_joined_offers() { after.has_only_joined_offers() }
    }
  }

  // A new release also tests these on all the rows that it starts with, as if each were new.
  fn invariants(before: State, after: State, edit checks: saved_state.Checks) {
    are_whole = after.shifts.all_changes(before.shifts, (_, was, now) => {
      has_valid_relay(now) or not has_valid_relay(source_of(before, was, now))
    })

    kept_whole =
      checks.keeps_rule("an approved relay covers each minute once, within its offers", are_whole)
    proved require kept_whole

    are_apart = after.shifts.all_changes(before.shifts, (id, was, now) => {
      adds_no_cover(source_of(before, was, now), now)
        or not after.double_books(id)
        or before.double_books(id)
    })

    kept_apart = checks.keeps_rule("nobody covers two shifts at the same time", are_apart)
    proved require kept_apart

    are_joined = after.shifts.all_changes(before.shifts, (_, was, now) => {
      source = source_of(before, was, now)
      relay.are_apart(offers_of(now)) or not relay.are_apart(offers_of(source))
    })

    kept_joined = checks.keeps_rule("one helper's offers never touch", are_joined)
    proved require kept_joined
  }
}

// ## The rules, by subject

// A change to a shift's row either makes it a part of a cut or a split, or else is an *edit*, which
// includes posting it. This is all that a cut or a split may do.
fn guard_splits(before: State, after: State, edit tx: saved_state.Tx) {
  (is_manager, minute) = (roles.is_manager(tx.role), minute_of(tx.now))
  kept_splits = tx.keeps_rule(
    "only a manager cuts or splits a shift, and its parts are exactly what it was",
    after.shifts.all_changes(before.shifts, (id, was, now) => {
      if not becomes_part(was, now) { return true }
      is_manager
        and is_true_part(before, after, id, minute)
        and (was is none or is_shared_out(before, after, id))
    }),
  )
  proved require kept_splits
}

// Whether this holds of each edit, given the row as it was and as it is now.
fn all_edits(before: State, after: State, holds: fn(Shift?, Shift?) -> Bool) -> Bool {
  after.shifts.all_changes(
    before.shifts,
    (_, was, now) => becomes_part(was, now) or holds(was, now),
  )
}

// What an edit may do, whoever makes it.
fn guard_edits(before: State, after: State, edit tx: saved_state.Tx) {
  minute = minute_of(tx.now)
  kept_details = tx.keeps_rule(
    "a shift keeps its owner, job, note and zone, and only a cut or a split changes its hours",
    all_edits(before, after, (was, now) => keeps_details(was, now)),
  )
  proved require kept_details

  kept_deadline = tx.keeps_rule(
    "only a cut or a split changes a shift that has started",
    all_edits(before, after, (_, now) => starts_after(minute, now)),
  )
  proved require kept_deadline

  kept_order = tx.keeps_rule(
    "a shift is posted open, stays off the board, and has to be reopened unless one handover moves",
    all_edits(before, after, (was, now) => {
      may_follow(was?.status, now?.status) or moves_one_handover(was, now)
    }),
  )
  proved require kept_order

  kept_clock = tx.keeps_rule(
    "the shifts on the board are in the workplace's time zone",
    all_edits(before, after, (was, now) => {
      now is none or now?.zone == was?.zone or now?.zone == after.zone
    }) and (after.zone == before.zone or before.shifts_ending_after(minute).is_empty()),
  )
  proved require kept_clock

  month_ago = minute - 30 * 24 * 60
  tx.guard_rule(
    "nobody swamps the board",
    all_edits(before, after, (was, now) => {
      (none, some(new)) = (was, now) else return true
      after.count_shifts_of(new.owner_id, since: month_ago) <= 1000
    }),
    message: "You can have up to 1,000 shifts, including recent ones and any that were taken off.",
  )
}

// Who is given cover, and by whom. These hold for parts as well as edits.
fn guard_approvals(before: State, after: State, edit tx: saved_state.Tx) {
  kept_cover = tx.keeps_rule(
    "only a manager changes who covers a shift",
    roles.is_manager(tx.role) or after.shifts.all_changes(before.shifts, (_, was, now) => {
      approved_legs_of(was) == approved_legs_of(now)
    }),
  )
  proved require kept_cover

  kept_signature = tx.keeps_rule(
    "an approval says who gave it, and when",
    after.shifts.all_changes(before.shifts, (_, was, now) => {
      approval = now?.approval() else return true
      was?.approval() == approval
        or inherits_approval(before, was, now)
        or (approval.manager_id == tx.user_id and approval.at == tx.now)
    }),
  )
  proved require kept_signature

  // This isn't an invariant, since a helper may post a shift later, or have one reopened.
  kept_own_shifts = tx.keeps_rule(
    "nobody is given cover during an open shift of their own",
    after.shifts.all_changes(before.shifts, (_, was, now) => {
      source = source_of(before, was, now)
      adds_no_cover(source, now) or not after.adds_cover_on_own_shift(source, now)
    }),
  )
  proved require kept_own_shifts
}

// Who may make and take away a shift, an offer or a reason.
fn guard_authors(before: State, after: State, edit tx: saved_state.Tx) {
  is_manager = roles.is_manager(tx.role)
  kept_to_team = tx.keeps_rule(
    "only the team can change the board",
    roles.is_on_team(tx.role) or after.shifts.all_changes(before.shifts, (_, _, _) => false),
  )
  proved require kept_to_team

  kept_owners = tx.keeps_rule(
    "nobody posts a shift in someone else's name",
    all_edits(before, after, (was, now) => was is not none or now?.owner_id == tx.user_id),
  )
  proved require kept_owners

  kept_status = tx.keeps_rule(
    "only its owner or a manager takes a shift down",
    after.shifts.all_changes(before.shifts, (_, was, now) => {
      is_manager or was?.status == now?.status or now?.owner_id == tx.user_id
    }),
  )
  proved require kept_status

  kept_offers = tx.keeps_rule(
    "an offer is its helper's, though a manager may remove it",
    all_edits(before, after, (was, now) => {
      adds_only_own(tx.user_id, offers_of(was), offers_of(now))
        and (is_manager or adds_only_own(tx.user_id, offers_of(now), offers_of(was)))
    }),
  )
  proved require kept_offers

  kept_reasons = tx.keeps_rule(
    "only its owner writes a reason",
    after.reasons.all_old_rows(before.reasons, row => row.owner == tx.user_id)
      and after.reasons.all_changes(before.reasons, (id, _, now) => {
        is_copied_reason(before, after, id)
          or (after.shifts.get(id)?.owner_id == tx.user_id
            and (now is none or now?.owner == tx.user_id))
      }),
  )
  proved require kept_reasons
}

// Who may change what isn't on the board.
fn guard_settings(before: State, after: State, edit tx: saved_state.Tx) {
  is_manager = roles.is_manager(tx.role)
  kept_names = tx.keeps_rule(
    "only a manager can set someone else's name",
    is_manager or after.names.all_changes(before.names, (id, _, _) => id == tx.user_id),
  )
  proved require kept_names

  kept_alerts = tx.keeps_rule(
    "nobody switches someone else's emails",
    after.subscribers.all_changes(before.subscribers, (id, _, _) => id == tx.user_id),
  )
  proved require kept_alerts

  kept_zone =
    tx.keeps_rule("only a manager sets the time zone", is_manager or after.zone == before.zone)
  proved require kept_zone
}

// ## What the rules ask

// This includes those that were taken off the board, since their rows stay and have to be read.
fn State.count_shifts_of(self, owner_id: Str, since: Int) -> Int {
  @shifts.all_by(it => it.start).from(since).values().count(shift => shift.owner_id == owner_id)
}

pub fn has_valid_relay(row: Shift?) -> Bool {
  shift = row else return true
  :covered(approval) = shift.status else return true
  relay.is_valid(shift.span, shift.offers, approval.legs)
}

fn State.double_books(self, id: Text) -> Bool {
  claim result != @has_no_clash_at(id)

  approved_legs_of(@shifts.get(id)).any(leg => @is_booked_elsewhere(id, leg))
}

// Whether the leg clashes with the approved relay of any shift but the one with this id.
fn State.is_booked_elsewhere(self, id: Str, leg: Piece) -> Bool {
  claim result == any other_id: Text {
    other_id != id and approved_legs_of(@shifts.row(other_id)).any(it => it.clashes_with(leg))
  }

  @shifts_during(leg.span).any(((other_id, other)) => {
    other_id != id and other.approved_legs().any(it => it.clashes_with(leg))
  })
}

fn State.is_on_own_shift(self, leg: Piece) -> Bool {
  claim result == any id: Text {
    @shifts.row(id) is some(shift) and keeps_owner_from(shift, leg)
  }

  @shifts_during(leg.span).any(((_, shift)) => keeps_owner_from(shift, leg))
}

// This looks at just the minutes that their helpers didn't have before.
fn State.adds_cover_on_own_shift(self, was: Shift?, now: Shift?) -> Bool {
  claim result == any id: Text, minute: Minute {
    @shifts.row(id) is some(own)
      and own.status is :open
      and own.span.start <= minute < own.span.end
      and relay.has_minute(approved_legs_of(now), own.owner_id, minute)
      and not relay.has_minute(approved_legs_of(was), own.owner_id, minute)
  }

  cover.free_pieces(approved_legs_of(now), approved_legs_of(was))
    .any(piece => @is_on_own_shift(piece))
}

fn keeps_owner_from(shift: Shift, leg: Piece) -> Bool {
  shift.status is :open and shift.owner_id == leg.helper_id and shift.span.overlaps(leg.span)
}

pub fn approved_legs_of(shift: Shift?) -> List<Piece> { shift?.approved_legs() else [] }

fn offers_of(shift: Shift?) -> List<Piece> { shift?.offers else [] }

fn adds_no_cover(was: Shift?, now: Shift?) -> Bool {
  approved_legs_of(now).all(leg => relay.is_offered(leg, approved_legs_of(was)))
}

fn starts_after(minute: Minute, row: Shift?) -> Bool {
  row is some(shift) and minute < shift.span.start
}

fn keeps_details(was: Shift?, now: Shift?) -> Bool {
  posted = was else return true
  shift = now else return false
  is_same_work(posted, shift)
    and shift.span == posted.span
    and shift.cut_from == posted.cut_from
    and shift.rest_id == posted.rest_id
}

pub fn is_same_work(posted: Shift, shift: Shift) -> Bool {
  shift.owner_id == posted.owner_id
    and shift.job == posted.job
    and shift.note == posted.note
    and shift.zone == posted.zone
}

fn may_follow(was: Status?, now: Status?) -> Bool {
  match (was, now) {
    (none, some(:open)) | (some(:open), some(_)) | (some(:covered(_)), some(:open)) => true
    else => was == now
  }
}

// Whether the same people work in the same order, with the same offers, and just one handover is
// at another time.
fn moves_one_handover(was: Shift?, now: Shift?) -> Bool {
  (given, moved) = (approved_legs_of(was), approved_legs_of(now))
  offers_of(now) == offers_of(was) and moved.size == given.size and any at in 1..given.size {
    moved[at].span.start != given[at].span.start and every i in 0..given.size {
      moved[i].helper_id == given[i].helper_id
        and (i == at or moved[i].span.start == given[i].span.start)
        and (i == at - 1 or moved[i].span.end == given[i].span.end)
    }
  }
}

fn adds_only_own(helper_id: Str, from: [Piece], to: [Piece]) -> Bool {
  to.all(offer => offer.helper_id == helper_id or from.has(offer))
}
