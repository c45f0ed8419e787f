// Offering some of a shift's hours, and withdrawing them.
import calls
import server/backend { Now, Tx, User }
import ../share/relay { Piece, are_apart, has_minute }
import ../share/spans { Minute, Span, minute_of }
import ./access
import ./cover
import ./local_hours
import ./posted_shift { PostedShift }
import ./readiness
import ./state { Shift, State }

// This keeps one person from filling a shift's timeline with crumbs.
const max_offers_each = 6

export mutation add(user: User, edit db: State, edit tx: Tx, id: Text, span: Span) {
  // The caller gains just the minutes that they named, and nobody gains or loses any other.
  claim every helper_id: Text, minute: Minute {
    is_named = helper_id == user.id and span.start <= minute < span.end
    if succeeds {
      has_minute(db.offers_for(id), helper_id, minute)
        == (has_minute((old db).offers_for(id), helper_id, minute) or is_named)
    }
  }

  claim db.shifts.differs_only_at((old db).shifts, id)

  shift = access.shift_to(:offer, db, user, id, minute_of(tx.now))
  offered = Shift { ..shift, offers: with_offer(shift, Piece { helper_id: user.id, span }) }
  readiness.after_offer(db, edit tx, id, shift, offered)
  db.shifts.put(id, offered)
}

export mutation withdraw(user: User, edit db: State, edit tx: Tx, id: Text, span: Span) {
  // No other offer of the caller's still has one of those minutes, and nothing else is lost.
  claim every helper_id: Text, minute: Minute {
    is_named = helper_id == user.id and span.start <= minute < span.end
    if succeeds and are_apart((old db).offers_for(id)) {
      has_minute(db.offers_for(id), helper_id, minute)
        == (has_minute((old db).offers_for(id), helper_id, minute) and not is_named)
    }
  }

  claim db.shifts.differs_only_at((old db).shifts, id)

  check_not_split(db, user, id, span, minute_of(tx.now))
  shift = access.shift_to(:withdraw, db, user, id, minute_of(tx.now))
  offer = Piece { helper_id: user.id, span }
  if not shift.offers.has(offer) {
    fail calls.invalid("You've already changed or withdrawn that offer.")
  }

  offers = shift.offers.filter(other => other != offer)
  if not shift.approved_legs().all(leg => relay.is_offered(leg, offers)) {
    fail calls.invalid("Those hours have been approved. Ask a manager to reopen the shift.")
  }

  db.shifts.put(id, Shift { ..shift, offers })
}

// The earliest part keeps a shift's id, so an offer that goes on past it is from before a split.
fn check_not_split(db: State, user: User, id: Text, offer: Span, now: Minute) {
  shift = access.shift(db, user, id)
  if shift.rest_id is none or offer.end <= shift.span.end { return }

  posted = PostedShift(db, id)
  own = posted.approved_hours(user.id, now)
  approved = if own.is_empty() {
    ""
  } else {
    " You're approved for {local_hours.in_words(own, posted.clock())}."
  }

  fail calls.invalid(
    "This shift was split, so nothing was withdrawn.{approved} Each part has its own page."
  )
}

// What would come of an offer, as things stand. `legs` are the hours that its helper would work.
pub type Forecast =
  | refused(Text)
  | busy
  | spare
  | helps(legs: List<Span>, gaps: List<Span>)
  | completes(legs: List<Span>)

export query forecast(user: User, db: State, now: Now, id: Text, span: Span) -> Forecast {
  shift = access.shift(db, user, id)
  if access.refusal(:offer, user, shift, minute_of(now)) is some(reason) { return :refused(reason) }

  offer = Piece { helper_id: user.id, span }
  offers = with_offer(shift, offer) catch refusal { return :refused(refusal.message) }
  if cover.free_pieces([offer], cover.duties_during(db, span)).is_empty() { return :busy }

  legs = cover.current_legs(db, Shift { ..shift, offers })
  (own, gaps) = (relay.hours_of(user.id, legs), relay.gaps(shift.span, legs))
  if own.is_empty() {
    :spare
  } else if gaps.is_empty() {
    :completes(own)
  } else {
    :helps(own, gaps)
  }
}

// An offer is joined to any of its helper's that it touches, or they could be asked to hand over to
// themselves.
fn with_offer(shift: Shift, new: Piece) -> List<Piece> {
  claim every offer: Piece {
    if succeeds and offer.helper_id != new.helper_id {
      result.has(offer) == shift.offers.has(offer)
    }
  }

  claim every minute: Minute {
    if succeeds {
      has_minute(result, new.helper_id, minute)
        == (has_minute(shift.offers, new.helper_id, minute)
          or new.span.start <= minute < new.span.end)
    }
  }

  claim if succeeds and are_apart(shift.offers) { are_apart(result) }
  claim if succeeds { result.count(offer => offer.helper_id == new.helper_id) <= 6 }
  claim succeeds
    == (shift.span.contains(new.span)
      and not relay.is_offered(new, shift.offers)
      and shift.offers.count(it => it.helper_id == new.helper_id and not it.joins(new)) < 6)

  if not shift.span.contains(new.span) {
    fail calls.invalid("Those hours aren't all in the {shift.noun()}.")
  }

  if relay.is_offered(new, shift.offers) {
    fail calls.invalid("You've already offered those hours.")
  }

  var kept = shift.offers.filter(offer => not offer.joins(new)), joined = new.span
  for done, offer in shift.offers {
    invariant joined.contains(new.span)
    invariant every it in shift.offers[..done] { not it.joins(new) or joined.contains(it.span) }
    invariant joined.start == new.span.start
      or any it in shift.offers { it.joins(new) and it.span.start == joined.start }
    invariant joined.end == new.span.end
      or any it in shift.offers { it.joins(new) and it.span.end == joined.end }

    if offer.joins(new) { joined = joined.stretched_over(offer.span) }
  }

  if kept.count(offer => offer.helper_id == new.helper_id) >= max_offers_each {
    fail calls.invalid("You can offer up to {max_offers_each} separate stretches of one shift.")
  }

  kept.push(Piece { helper_id: new.helper_id, span: joined })
  kept
}
