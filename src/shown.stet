// A shift as the page shows it to one person.
import server/backend { User }
import ../share/relay { Piece }
import ../share/spans { Minute, Span }
import ../share/wall_clock { WallClock }
import ./access { Action }
import ./account
import ./clashes
import ./cover
import ./state { Shift, State, Status }

pub data Coworker { id: Text, name: Text, is_me: Bool }

// One helper's row of the timeline. `legs` are the hours of their offers that they would work, and
// `busy` is when they're on another shift.
pub data Lane { helper: Coworker, offers: List<Span>, legs: List<Span>, busy: List<Span> }

pub data Leg { helper: Coworker, span: Span }

// Hours of this shift for which someone is also due on another.
pub data Clash { person: Coworker, span: Span }

// What a manager decides on. Their screen may be out of date, so the page sends this back.
pub data SeenRelay { key id: Text, span: Span, legs: List<Piece>, approved_at: Moment? }

pub fn SeenRelay.new(id: Str, shift: Shift, legs: [Piece]) -> SeenRelay {
  SeenRelay { id, span: shift.span, legs, approved_at: shift.approval()?.at }
}

// A shift is `missed` if it started before a relay was approved.
pub type Stage = needs_cover | ready | covered | missed | canceled

pub data ShownShift {
  key id: Text,
  job: Text,
  note: Text,
  reason: Text?,
  owner: Coworker,
  span: Span,
  part_of: Span?,    // the hours that were first posted, if they've been cut or split
  clock: WallClock,  // for all of those
  stage: Stage,
  lanes: List<Lane>,
  legs: List<Leg>,
  gaps: List<Span>,
  clashes: List<Clash>,
  approved_by: Text,  // a name, which is empty unless the shift is covered
  relay: SeenRelay,
  allowed: List<Action>,
  shown_at: Minute,  // by the server's clock
}

pub fn show(
  db: State,
  user: User,
  id: Str,
  shift: Shift,
  part_of: Span?,
  clock: WallClock,
  now: Minute,
) -> ShownShift {
  spec is_open = shift.status is :open and now < shift.span.start
  claim result.id == id and result.relay.id == id and result.relay.span == shift.span
  claim if is_open or shift.status is :covered(_) {
    result.relay.legs == cover.current_legs(db, shift)
  }

  claim (result.stage is :covered) == (shift.status is :covered(_))
  claim (result.stage is :ready) == (is_open and relay.runs_through(shift.span, result.relay.legs))

  // The legs, the gaps and each helper's hours all agree with the relay that a manager sends back.
  claim result.legs.map(leg => Piece { helper_id: leg.helper.id, span: leg.span })
    == result.relay.legs
  claim result.gaps == relay.gaps(shift.span, result.relay.legs)
  claim every lane in result.lanes {
    lane.legs == relay.hours_of(lane.helper.id, result.relay.legs)
  }

  // Everyone who has offered has a lane, and nobody is shown another's hours as their own.
  claim result.span == shift.span and stands_for(result.owner, shift.owner_id, db, user)
  claim every offer in shift.offers {
    any lane in result.lanes { lane.helper.id == offer.helper_id }
  }

  claim every lane in result.lanes {
    stands_for(lane.helper, lane.helper.id, db, user)
      and lane.offers == relay.hours_of(lane.helper.id, shift.offers)
  }

  claim every leg in result.legs { stands_for(leg.helper, leg.helper.id, db, user) }

  // The warnings are just the clashes that were found, each under its person's name.
  claim result.clashes.map(it => Piece { helper_id: it.person.id, span: it.span })
    == clashes.on(db, shift, now)
  claim every clash in result.clashes { stands_for(clash.person, clash.person.id, db, user) }

  legs = shown_legs(db, shift, now)
  gaps = relay.gaps(shift.span, legs)
  ShownShift {
    id,
    job: shift.job,
    note: shift.note,
    reason: access.reason(db, user, id),
    owner: coworker(db, user, shift.owner_id),
    span: shift.span,
    part_of,
    clock,
    stage: stage_of(shift.status, shift.is_missed(now), has_gaps: not gaps.is_empty()),
    lanes: lanes_of(db, user, shift, legs),
    legs: legs.map(leg => Leg { helper: coworker(db, user, leg.helper_id), span: leg.span }),
    gaps,
    clashes: clashes_of(db, user, clashes.on(db, shift, now)),
    approved_by: account.name_of(db, shift.approval()?.manager_id else ""),
    relay: SeenRelay(id, shift, legs),
    allowed: Action.all.filter(action => access.refusal(action, user, shift, now) is none),
    shown_at: now,
  }
}

// One line in the list of a shift's parts.
pub data ShownPart { key id: Text, span: Span, stage: Stage, gaps: List<Span> }

pub fn show_part(db: State, id: Str, part: Shift, now: Minute) -> ShownPart {
  gaps = relay.gaps(part.span, shown_legs(db, part, now))
  stage = stage_of(part.status, part.is_missed(now), has_gaps: not gaps.is_empty())
  ShownPart { id, span: part.span, stage, gaps }
}

fn shown_legs(db: State, shift: Shift, now: Minute) -> List<Piece> {
  if shift.is_missed(now) { [] } else { cover.current_legs(db, shift) }
}

spec fn stands_for(shown: Coworker, id: Text, db: State, user: User) -> Bool {
  shown.id == id and shown.name == account.name_of(db, id) and shown.is_me == (id == user.id)
}

table stage_of(status: Status, is_missed: Bool, has_gaps: Bool) -> Stage {
  :canceled   | _     | _     => :canceled
  :covered(_) | _     | _     => :covered
  :open       | true  | _     => :missed
  :open       | false | true  => :needs_cover
  :open       | false | false => :ready
}

fn coworker(db: State, user: User, id: Str) -> Coworker {
  Coworker { id, name: account.name_of(db, id), is_me: id == user.id }
}

fn clashes_of(db: State, user: User, found: [Piece]) -> List<Clash> {
  claim result.map(it => Piece { helper_id: it.person.id, span: it.span }) == found
  claim every clash in result { stands_for(clash.person, clash.person.id, db, user) }

  found.map(it => Clash { person: coworker(db, user, it.helper_id), span: it.span })
}

fn lanes_of(db: State, user: User, shift: Shift, legs: [Piece]) -> List<Lane> {
  if shift.offers.is_empty() { return [] }
  duties = if shift.status is :open { cover.duties_during(db, shift.span) } else { [] }
  shift.helper_ids().map(id => Lane {
    helper: coworker(db, user, id),
    offers: relay.hours_of(id, shift.offers),
    legs: relay.hours_of(id, legs),
    busy: relay.hours_of(id, duties).filter_map(duty => duty.within(shift.span)),
  })
}
